{
  "deps/extra/data_table/data_table.Say.table_ascending: {column}, ascending": "{column} น้อยไปมาก",
  "deps/extra/data_table/data_table.Say.table_blank: (blank)": "(ว่าง)",
  "deps/extra/data_table/data_table.Say.table_clear_filters: Clear filters": "ล้างตัวกรอง",
  "deps/extra/data_table/data_table.Say.table_clear_selection: Clear selection": "ล้างการเลือก",
  "deps/extra/data_table/data_table.Say.table_columns: Columns": "คอลัมน์",
  "deps/extra/data_table/data_table.Say.table_descending: {column}, descending": "{column} มากไปน้อย",
  "deps/extra/data_table/data_table.Say.table_filter: Filter by {column}": "กรองตาม{column}",
  "deps/extra/data_table/data_table.Say.table_filter_in_use: Filter by {column} ({count, number})": "กรองตาม{column} ({count, number})",
  "deps/extra/data_table/data_table.Say.table_loading: Loading…": "กำลังโหลด…",
  "deps/extra/data_table/data_table.Say.table_no: No": "ไม่ใช่",
  "deps/extra/data_table/data_table.Say.table_no_matches: No results": "ไม่พบข้อมูล",
  "deps/extra/data_table/data_table.Say.table_no_matches_hint: Try other words, or fewer filters.": "ลองใช้คำอื่น หรือลดตัวกรอง",
  "deps/extra/data_table/data_table.Say.table_no_rows: Nothing here yet": "ยังไม่มีข้อมูล",
  "deps/extra/data_table/data_table.Say.table_number: {n, number}": "{n, number}",
  "deps/extra/data_table/data_table.Say.table_page_size: Rows per page": "แถวต่อหน้า",
  "deps/extra/data_table/data_table.Say.table_reset: Reset": "ล้าง",
  "deps/extra/data_table/data_table.Say.table_resize: Resize {column}": "ปรับขนาด{column}",
  "deps/extra/data_table/data_table.Say.table_search: Search": "ค้นหา",
  "deps/extra/data_table/data_table.Say.table_select_all: Select all {total, number}": "เลือกทั้ง {total, number} แถว",
  "deps/extra/data_table/data_table.Say.table_select_page: Select all rows shown": "เลือกทุกแถวที่แสดง",
  "deps/extra/data_table/data_table.Say.table_select_row: Select {row}": "เลือก {row}",
  "deps/extra/data_table/data_table.Say.table_selected: {count, number} of {total, number} selected": "เลือกแล้ว {count, number} จาก {total, number}",
  "deps/extra/data_table/data_table.Say.table_showing: {first, number}–{last, number} of {total, number}": "{first, number}–{last, number} จาก {total, number}",
  "deps/extra/data_table/data_table.Say.table_sort: Sort by": "เรียงตาม",
  "deps/extra/data_table/data_table.Say.table_sort_rank: {column}, sort {rank, number}": "{column} เรียงลำดับที่ {rank, number}",
  "deps/extra/data_table/data_table.Say.table_unsorted: Default order": "ลำดับปกติ",
  "deps/extra/data_table/data_table.Say.table_yes: Yes": "ใช่",
  "deps/extra/data_table/pagination.Say.pagination_next: Next page": "หน้าถัดไป",
  "deps/extra/data_table/pagination.Say.pagination_number: {page, number}": "{page, number}",
  "deps/extra/data_table/pagination.Say.pagination_page: Page {page, number}": "หน้า {page, number}",
  "deps/extra/data_table/pagination.Say.pagination_pages: Pages": "หน้า",
  "deps/extra/data_table/pagination.Say.pagination_previous: Previous page": "หน้าก่อน",
  "document: The lending book": "สมุดยืมอุปกรณ์",
  "site/src/account_screen.Say.change_password: Change password": "เปลี่ยนรหัสผ่าน",
  "site/src/account_screen.Say.new_password: New password": "รหัสผ่านใหม่",
  "site/src/account_screen.Say.old_password: Current password": "รหัสผ่านปัจจุบัน",
  "site/src/account_screen.Say.password_changed: Your password has been changed.": "เปลี่ยนรหัสผ่านแล้ว",
  "site/src/account_screen.Say.sign_out: Sign out": "ออกจากระบบ",
  "site/src/account_screen.Say.title: Your account": "บัญชีของคุณ",
  "site/src/app.Say.go_home: Go to the first page": "กลับหน้าแรก",
  "site/src/contact.Say.unnamed: One of {volunteer}’s households": "บ้านที่ {volunteer} ดูแล",
  "site/src/diary_section.Say.add_note: Add note": "เพิ่มบันทึก",
  "site/src/diary_section.Say.allowed: Allowed again: {things}.": "กลับมาใช้ได้: {things}",
  "site/src/diary_section.Say.diary: Diary": "บันทึก",
  "site/src/diary_section.Say.did_not_suit: {thing} came back because it didn't suit. It was ruled out, and they went back to their place in line.": "ได้รับ{thing} คืนเพราะไม่เหมาะ จึงระบุว่าชิ้นนี้ไม่เหมาะ และให้บ้านนี้กลับเข้าคิวลำดับเดิม",
  "site/src/diary_section.Say.lent: {thing} was lent on {day}, and guaranteed until {until}.": "ให้ยืม{thing} เมื่อ {day} รับรองให้ใช้ถึง {until}",
  "site/src/diary_section.Say.loan_canceled: The loan of {thing} on {day} was canceled as a mistake.": "ยกเลิกรายการยืม{thing} เมื่อ {day} เพราะบันทึกผิด",
  "site/src/diary_section.Say.no_entries: Nothing has been recorded yet.": "ยังไม่มีบันทึก",
  "site/src/diary_section.Say.note: A note for the diary": "เขียนบันทึก",
  "site/src/diary_section.Say.offer_withdrawn: {thing} is no longer marked as spare.": "ยกเลิกการแจ้งว่ายินดีคืน{thing}",
  "site/src/diary_section.Say.offered: {thing} could be spared.": "แจ้งว่ายินดีคืน{thing}",
  "site/src/diary_section.Say.reassigned: Now looked after by {volunteer}.": "เปลี่ยนผู้ดูแลเป็น {volunteer}",
  "site/src/diary_section.Say.request_withdrawn: Stopped waiting for {kind, select, wheelchair {a wheelchair} walker {a walker} other {a folding bed}}.": "ออกจากคิวรอ{kind, select, wheelchair {รถเข็น} walker {วอล์กเกอร์} other {เตียงพับ}}",
  "site/src/diary_section.Say.requested: Began waiting for {kind, select, wheelchair {a wheelchair} walker {a walker} other {a folding bed}}.": "เข้าคิวรอ{kind, select, wheelchair {รถเข็น} walker {วอล์กเกอร์} other {เตียงพับ}}",
  "site/src/diary_section.Say.return_undone: {thing} hadn't come back after all.": "ยกเลิกการคืน{thing} เพราะบันทึกผิด",
  "site/src/diary_section.Say.returned: {thing} came back.": "ได้รับ{thing} คืนแล้ว",
  "site/src/diary_section.Say.ruled_out: Ruled out: {things}.": "ระบุว่าไม่เหมาะ: {things}",
  "site/src/diary_section.Say.still_needed: {thing} is still needed, and guaranteed until {until}.": "ยังต้องใช้{thing} รับรองให้ใช้ถึง {until}",
  "site/src/diary_section.Say.swapped: {broken} went to repair, and was swapped for {given}.": "ส่ง{broken} ไปซ่อม และเปลี่ยนให้เป็น{given}",
  "site/src/equipment_forms.Say.condition: Condition": "สภาพ",
  "site/src/equipment_forms.Say.condition_name: {condition, select, usable {Fit to lend} in_repair {Needs repair} other {Retired}}": "{condition, select, usable {พร้อมให้ยืม} in_repair {รอซ่อม} other {เลิกใช้แล้ว}}",
  "site/src/equipment_forms.Say.days: Guaranteed period, in days": "ระยะรับรอง (วัน)",
  "site/src/equipment_forms.Say.days_hint: This is for new loans, and for periods that start again. Each household keeps the date that it was told.": "ใช้กับการยืมครั้งใหม่และระยะรับรองที่เริ่มนับใหม่ วันที่เคยแจ้งแต่ละบ้านไว้จะไม่เปลี่ยน",
  "site/src/equipment_forms.Say.label: Label": "หมายเลข",
  "site/src/equipment_forms.Say.label_hint: What's painted on it": "หมายเลขที่ติดไว้บนอุปกรณ์",
  "site/src/equipment_forms.Say.note: Description": "รายละเอียด",
  "site/src/equipment_forms.Say.note_hint: Its size, its color or who gave it": "ขนาด สี หรือผู้บริจาค",
  "site/src/equipment_screen.Say.add: {kind, select, wheelchair {Add a wheelchair} walker {Add a walker} other {Add a folding bed}}": "เพิ่ม{kind, select, wheelchair {รถเข็น} walker {วอล์กเกอร์} other {เตียงพับ}}",
  "site/src/equipment_screen.Say.change: Change": "เปลี่ยน",
  "site/src/equipment_screen.Say.change_period: Change the period for {kind, select, wheelchair {wheelchairs} walker {walkers} other {folding beds}}": "เปลี่ยนระยะรับรองของ{kind, select, wheelchair {รถเข็น} walker {วอล์กเกอร์} other {เตียงพับ}}",
  "site/src/equipment_screen.Say.edit_item: Edit {label}": "แก้ไข {label}",
  "site/src/equipment_screen.Say.introduction: What the village has to lend, and where each thing is.": "หมู่บ้านมีอะไรให้ยืม และแต่ละชิ้นอยู่ที่ไหน",
  "site/src/equipment_screen.Say.lent: Lent": "ให้ยืมอยู่",
  "site/src/equipment_screen.Say.no_items: The coordinator hasn't added any yet.": "ผู้ประสานงานยังไม่ได้เพิ่มอุปกรณ์ชนิดนี้",
  "site/src/equipment_screen.Say.on_shelf: On the shelf": "ว่าง",
  "site/src/equipment_screen.Say.period: Guaranteed for {days, plural, one {# day} other {# days}}": "รับรองให้ใช้ {days, number} วัน",
  "site/src/equipment_screen.Say.title: Equipment": "อุปกรณ์",
  "site/src/followed_loan.Say.changed: This loan has just been updated. This is how it stands now.": "รายการยืมนี้เพิ่งมีการเปลี่ยนแปลง สถานะตอนนี้เป็นดังนี้",
  "site/src/followed_loan.Say.not_out: This loan is no longer out. It has come back, or was canceled.": "รายการยืมนี้สิ้นสุดแล้ว เพราะได้รับของคืนหรือถูกยกเลิกไปแล้ว",
  "site/src/guarantee.Say.days_left: {days, plural, =0 {Last day} one {# day left} other {# days left}}": "{days, plural, =0 {วันสุดท้าย} other {เหลือ # วัน}}",
  "site/src/guarantee.Say.ended: Guarantee ended on {day}": "ครบระยะรับรองเมื่อ {day}",
  "site/src/guarantee.Say.lent_on: Lent on {day}": "ยืมเมื่อ {day}",
  "site/src/guarantee.Say.offered_on: Spare since {day}": "ยินดีคืนตั้งแต่ {day}",
  "site/src/guarantee.Say.promise: They won't be asked for it until after {until}.": "จะไม่มีการขอคืนจนกว่าจะพ้นวันที่ {until}",
  "site/src/guarantee.Say.until: Guaranteed until {day}": "รับรองให้ใช้ถึง {day}",
  "site/src/household_forms.Say.address: Address": "ที่อยู่",
  "site/src/household_forms.Say.address_hint: House number, moo and a landmark": "บ้านเลขที่ หมู่ และจุดสังเกต",
  "site/src/household_forms.Say.details: The household's details": "ข้อมูลครัวเรือน",
  "site/src/household_forms.Say.name: Name": "ชื่อ",
  "site/src/household_forms.Say.name_hint: What the village calls them": "ชื่อที่คนในหมู่บ้านเรียก",
  "site/src/household_forms.Say.new_household: A new household": "ครัวเรือนใหม่",
  "site/src/household_forms.Say.phone: Phone": "โทรศัพท์",
  "site/src/household_forms.Say.reassign: Who looks after them?": "ใครดูแลบ้านนี้",
  "site/src/household_forms.Say.reassign_hint: Their loans, requests and diary go to this volunteer too.": "การยืม คิว และบันทึกของบ้านนี้จะย้ายไปด้วย",
  "site/src/household_forms.Say.volunteer: Volunteer": "อสม. ผู้ดูแล",
  "site/src/household_screen.Say.borrowing: Borrowing": "ยืมอยู่",
  "site/src/household_screen.Say.edit_details: Edit details": "แก้ไขข้อมูล",
  "site/src/household_screen.Say.lend: Lend an item": "ให้ยืมอุปกรณ์",
  "site/src/household_screen.Say.nothing_out: They have nothing on loan.": "บ้านนี้ไม่ได้ยืมอะไรอยู่",
  "site/src/household_screen.Say.reassign: Change volunteer": "เปลี่ยนผู้ดูแล",
  "site/src/household_screen.Say.request: Add to the waiting list": "เพิ่มเข้าคิวรอยืม",
  "site/src/household_screen.Say.wanted: To be asked about": "ถึงลำดับไปถาม",
  "site/src/households_screen.Say.add: Add a household": "เพิ่มครัวเรือน",
  "site/src/households_screen.Say.for_coordinator: The whole village's. A volunteer sees only their own.": "ทั้งหมู่บ้าน ส่วน อสม. จะเห็นเฉพาะบ้านที่ตนดูแล",
  "site/src/households_screen.Say.for_volunteer: The ones that you look after. Only you and the coordinator can see them.": "บ้านที่คุณดูแล มีแค่คุณกับผู้ประสานงานที่เห็น",
  "site/src/households_screen.Say.name: Name": "ชื่อ",
  "site/src/households_screen.Say.no_households: Add a household when it asks to borrow something.": "เพิ่มครัวเรือนเมื่อมีคนมาขอยืม",
  "site/src/households_screen.Say.title: Households": "ครัวเรือน",
  "site/src/households_screen.Say.waiting_for: Waiting for": "รอยืม",
  "site/src/invite_dialog.Say.email: Their email": "อีเมล",
  "site/src/invite_dialog.Say.invite: Invite": "เชิญ",
  "site/src/invite_dialog.Say.name: Their name": "ชื่อ",
  "site/src/invite_dialog.Say.role: Their role": "บทบาท",
  "site/src/invite_dialog.Say.role_hint: A coordinator sees every household, and can change anyone's account, including yours.": "ผู้ประสานงานเห็นทุกครัวเรือน และแก้ไขบัญชีของทุกคนได้ รวมถึงของคุณ",
  "site/src/invite_dialog.Say.role_name: {role, select, coordinator {Coordinator} other {Volunteer}}": "{role, select, coordinator {ผู้ประสานงาน} other {อสม.}}",
  "site/src/invite_dialog.Say.sent: We've emailed them a link for choosing a password.": "ส่งลิงก์ตั้งรหัสผ่านให้ทางอีเมลแล้ว",
  "site/src/invite_dialog.Say.title: Invite someone": "เชิญสมาชิก",
  "site/src/kinds.Say.plural: {kind, select, wheelchair {Wheelchairs} walker {Walkers} other {Folding beds}}": "{kind, select, wheelchair {รถเข็น} walker {วอล์กเกอร์} other {เตียงพับ}}",
  "site/src/kinds.Say.singular: {kind, select, wheelchair {Wheelchair} walker {Walker} other {Folding bed}}": "{kind, select, wheelchair {รถเข็น} walker {วอล์กเกอร์} other {เตียงพับ}}",
  "site/src/layout.Say.account: Your account": "บัญชีของคุณ",
  "site/src/layout.Say.app_name: The lending book": "สมุดยืมอุปกรณ์",
  "site/src/layout.Say.cancel: Cancel": "ยกเลิก",
  "site/src/layout.Say.equipment: Equipment": "อุปกรณ์",
  "site/src/layout.Say.households: Households": "ครัวเรือน",
  "site/src/layout.Say.note: Note (optional)": "หมายเหตุ (ถ้ามี)",
  "site/src/layout.Say.save: Save": "บันทึก",
  "site/src/layout.Say.today: Today": "วันนี้",
  "site/src/layout.Say.volunteers: Volunteers": "อสม.",
  "site/src/layout.Say.waiting: Waiting": "คิวรอ",
  "site/src/lend_dialog.Say.empty_shelf: There's nothing on the shelf just now. Put them on the waiting list instead.": "ตอนนี้ไม่มีอุปกรณ์ว่าง กรุณาเพิ่มบ้านนี้เข้าคิวรอยืม",
  "site/src/lend_dialog.Say.item: Item": "อุปกรณ์",
  "site/src/lend_dialog.Say.lent_on: Lent on": "วันที่ยืม",
  "site/src/lend_dialog.Say.record: Record the loan": "บันทึกการยืม",
  "site/src/lend_dialog.Say.recorded: The loan is in the book, and guaranteed until {until}.": "บันทึกการยืมแล้ว รับรองให้ใช้ถึง {until}",
  "site/src/lend_dialog.Say.ruled_out: This doesn't suit them, so it can't meet their request.": "ชิ้นนี้ไม่เหมาะกับบ้านนี้ จึงให้ยืมตามคำขอไม่ได้",
  "site/src/lend_dialog.Say.still_waiting: They're still on the waiting list, since this loan is dated before the day that they asked.": "บ้านนี้ยังอยู่ในคิวรอยืม เพราะวันที่ยืมอยู่ก่อนวันที่มาขอ",
  "site/src/lend_dialog.Say.title: Lend an item": "ให้ยืมอุปกรณ์",
  "site/src/lend_dialog.Say.verdict: {verdict, select, may_go {May go} kept {Kept for the line} other {Ruled out}}": "{verdict, select, may_go {ให้ยืมได้} kept {กันไว้ให้คิว} other {ไม่เหมาะ}}",
  "site/src/loan_actions.Say.back_in_line: The return is in the book, and they're back in their place in line.": "บันทึกการคืนแล้ว บ้านนี้กลับเข้าคิวลำดับเดิมแล้ว",
  "site/src/loan_actions.Say.came_back: It came back": "ได้คืนแล้ว",
  "site/src/loan_actions.Say.could_spare: Could spare it": "ยินดีคืน",
  "site/src/loan_actions.Say.did_not_suit: It didn't suit, and they still need one": "ชิ้นนี้ไม่เหมาะ และบ้านนี้ยังต้องการอยู่",
  "site/src/loan_actions.Say.for_good: They go back to their place in line, with this item ruled out. This return can't be undone.": "บ้านนี้จะกลับเข้าคิวลำดับเดิม โดยระบุว่าชิ้นนี้ไม่เหมาะ การคืนแบบนี้ยกเลิกไม่ได้",
  "site/src/loan_actions.Say.need_recorded: They keep it, and it's guaranteed until {until}.": "ใช้ต่อได้ รับรองให้ใช้ถึง {until}",
  "site/src/loan_actions.Say.needed: {thing} is still needed": "ยังต้องใช้{thing}",
  "site/src/loan_actions.Say.needs_repair: It needs repair before it's lent again": "ต้องซ่อมก่อนให้ยืมต่อ",
  "site/src/loan_actions.Say.not_spare: Not spare after all": "ยกเลิกการแจ้งยินดีคืน",
  "site/src/loan_actions.Say.offer_hint: They keep it for now. When someone needs one, they'll be asked first, even within their guaranteed period.": "ตอนนี้ยังเก็บไว้ใช้ได้ เมื่อมีคนต้องการจะถามบ้านนี้ก่อน แม้ยังอยู่ในระยะรับรอง",
  "site/src/loan_actions.Say.record_need: Record the need": "บันทึกว่ายังต้องใช้",
  "site/src/loan_actions.Say.record_offer: Mark as spare": "บันทึกว่ายินดีคืน",
  "site/src/loan_actions.Say.record_return: Record the return": "บันทึกการคืน",
  "site/src/loan_actions.Say.return_recorded: The return is in the book. Please thank them.": "บันทึกการคืนแล้ว ฝากขอบคุณบ้านนี้ด้วย",
  "site/src/loan_actions.Say.returned: {thing} came back": "ได้รับ{thing} คืน",
  "site/src/loan_actions.Say.returned_today: {thing} came back today.": "ได้รับ{thing} คืนวันนี้",
  "site/src/loan_actions.Say.spare: {thing} could be spared": "ยินดีคืน{thing}",
  "site/src/loan_actions.Say.still_needed: Still needed": "ยังต้องใช้",
  "site/src/loan_actions.Say.swap: Swap it": "เปลี่ยนชิ้นใหม่",
  "site/src/loan_actions.Say.undo: That was a mistake": "บันทึกผิด",
  "site/src/mistakes.Say.came_back: Lent on {day}, guaranteed until {until}, and back on {back}.": "ยืมเมื่อ {day} รับรองให้ใช้ถึง {until} และได้คืนเมื่อ {back}",
  "site/src/mistakes.Say.canceled: The loan has been canceled.": "ยกเลิกการยืมแล้ว",
  "site/src/mistakes.Say.confirm: Cancel the loan": "ยกเลิกการยืม",
  "site/src/mistakes.Say.ended: Their guarantee for {kind, select, wheelchair {a wheelchair} walker {a walker} other {a folding bed}} will have ended on {day}.": "ระยะรับรอง{kind, select, wheelchair {รถเข็น} walker {วอล์กเกอร์} other {เตียงพับ}}ของบ้านนี้จะถือว่าครบแล้วเมื่อ {day}",
  "site/src/mistakes.Say.for_good: This can't be undone. The reason goes in their diary.": "ยกเลิกแล้วเรียกคืนไม่ได้ เหตุผลจะอยู่ในบันทึกของบ้านนี้",
  "site/src/mistakes.Say.keep: Keep the loan": "เก็บการยืมไว้",
  "site/src/mistakes.Say.unchanged: They stay where they are in line.": "บ้านนี้จะอยู่ในคิวลำดับเดียวกับตอนนี้",
  "site/src/mistakes.Say.none_left: They'll have no guarantee left for {kind, select, wheelchair {a wheelchair} walker {a walker} other {a folding bed}}.": "บ้านนี้จะไม่มีระยะรับรอง{kind, select, wheelchair {รถเข็น} walker {วอล์กเกอร์} other {เตียงพับ}}เหลืออยู่",
  "site/src/mistakes.Say.not_waiting: They don't go back in line.": "บ้านนี้จะไม่กลับเข้าคิว",
  "site/src/mistakes.Say.open: Cancel this loan": "ยกเลิกการยืมนี้",
  "site/src/mistakes.Say.question: Cancel the loan of {thing}?": "ยกเลิกการยืม{thing} หรือไม่",
  "site/src/mistakes.Say.reason: Why was it a mistake?": "บันทึกผิดอย่างไร",
  "site/src/mistakes.Say.regained: They go back in line, in the place that they had from asking on {day}.": "บ้านนี้จะกลับเข้าคิวในลำดับเดิมที่ขอไว้เมื่อ {day}",
  "site/src/mistakes.Say.still_out: Lent on {day}, guaranteed until {until}, and still out.": "ยืมเมื่อ {day} รับรองให้ใช้ถึง {until} และยังไม่ได้คืน",
  "site/src/mistakes.Say.title: Was a loan recorded by mistake?": "มีการยืมที่บันทึกผิดหรือไม่",
  "site/src/mistakes.Say.until: Their guarantee for {kind, select, wheelchair {a wheelchair} walker {a walker} other {a folding bed}} will run until {day}.": "บ้านนี้จะได้รับการรับรองให้ใช้{kind, select, wheelchair {รถเข็น} walker {วอล์กเกอร์} other {เตียงพับ}}ถึง {day}",
  "site/src/mistakes.Say.was_needed: This can't be canceled, since a continuing need was recorded on it.": "ยกเลิกไม่ได้ เพราะเคยบันทึกว่ายังต้องใช้",
  "site/src/order_of_asking.Say.also_waiting: Waiting for a second": "รอยืมอีกชิ้น",
  "site/src/order_of_asking.Say.guaranteed: Not until after {day}": "ไม่ถามจนกว่าจะพ้น {day}",
  "site/src/order_of_asking.Say.lent_on: Lent on {day}": "ยืมเมื่อ {day}",
  "site/src/order_of_asking.Say.offered: Spare": "ยินดีคืน",
  "site/src/order_of_asking.Say.title: The order of asking": "ลำดับการถาม",
  "site/src/order_of_asking.Say.unguaranteed: May be asked": "ถามได้",
  "site/src/people_screen.Say.actions: Actions": "จัดการ",
  "site/src/people_screen.Say.demote: Make a volunteer": "เปลี่ยนเป็น อสม.",
  "site/src/people_screen.Say.disable: Close the account": "ปิดบัญชี",
  "site/src/people_screen.Say.disabled: Has left": "ออกแล้ว",
  "site/src/people_screen.Say.enable: Open the account again": "เปิดบัญชีอีกครั้ง",
  "site/src/people_screen.Say.introduction: Nobody can open the book without an invitation.": "ต้องได้รับคำเชิญจึงจะเปิดสมุดนี้ได้",
  "site/src/people_screen.Say.invite: Invite someone": "เชิญสมาชิก",
  "site/src/people_screen.Say.invited: Invited": "เชิญแล้ว",
  "site/src/people_screen.Say.left_behind: {name} has left. Choose another volunteer for {count, plural, one {their household} other {their # households}}.": "{name} ออกแล้ว กรุณาเลือกผู้ดูแลใหม่ให้ {count, number} ครัวเรือน",
  "site/src/people_screen.Say.menu: Change {name}’s account": "จัดการบัญชีของ {name}",
  "site/src/people_screen.Say.name: Name": "ชื่อ",
  "site/src/people_screen.Say.promote: Make a coordinator": "ตั้งเป็นผู้ประสานงาน",
  "site/src/people_screen.Say.promote_detail: They'll see every household, and can change anyone's account, including yours.": "เขาจะเห็นทุกครัวเรือน และแก้ไขบัญชีของทุกคนได้ รวมถึงของคุณ",
  "site/src/people_screen.Say.promote_question: Make {name} a coordinator?": "ตั้ง {name} เป็นผู้ประสานงานหรือไม่",
  "site/src/people_screen.Say.rename: Change name": "เปลี่ยนชื่อ",
  "site/src/people_screen.Say.rename_hint: The diaries will show this name on all that {email} has recorded.": "ทุกรายการที่ {email} เคยบันทึกไว้จะแสดงชื่อนี้",
  "site/src/people_screen.Say.role: Role": "บทบาท",
  "site/src/people_screen.Say.title: Volunteers": "อสม.",
  "site/src/people_screen.Say.withdraw: Withdraw the invitation": "ยกเลิกคำเชิญ",
  "site/src/request_card.Say.ask_oldest: {volunteer} is to ask about {label}, whose guarantee has ended.": "{volunteer} จะไปถามเรื่อง {label} ซึ่งครบระยะรับรองแล้ว",
  "site/src/request_card.Say.ask_spare: {volunteer} is to ask about {label}, which is spare.": "{volunteer} จะไปถามเรื่อง {label} ซึ่งแจ้งไว้ว่ายินดีคืน",
  "site/src/request_card.Say.lend: Hand it over": "ส่งมอบ",
  "site/src/request_card.Say.nothing_suits: Nothing that the village has suits them.": "หมู่บ้านไม่มีอุปกรณ์ที่เหมาะกับบ้านนี้",
  "site/src/request_card.Say.position: Number {number} in line": "คิวที่ {number}",
  "site/src/request_card.Say.ready: There's one on the shelf for them.": "มีอุปกรณ์ว่างให้บ้านนี้แล้ว",
  "site/src/request_card.Say.rule_out: Rule items out": "ระบุชิ้นที่ไม่เหมาะ",
  "site/src/request_card.Say.ruled_out: Ruled out: {labels}": "ชิ้นที่ไม่เหมาะ: {labels}",
  "site/src/request_card.Say.wait: There's nobody to ask just now.": "ตอนนี้ยังไม่มีบ้านให้ถาม",
  "site/src/request_card.Say.wait_until: Nobody can be asked for them yet. They're waiting for a guarantee that ends on {day}.": "ยังถามบ้านไหนให้บ้านนี้ไม่ได้ ชิ้นที่บ้านนี้รออยู่จะครบระยะรับรองวันที่ {day}",
  "site/src/request_card.Say.waited: {days, plural, =0 {Waiting since today} one {Has waited # day} other {Has waited # days}}": "{days, plural, =0 {เริ่มรอวันนี้} other {รอมาแล้ว # วัน}}",
  "site/src/request_card.Say.waiting_for: Waiting for {kind, select, wheelchair {a wheelchair} walker {a walker} other {a folding bed}}": "รอ{kind, select, wheelchair {รถเข็น} walker {วอล์กเกอร์} other {เตียงพับ}}",
  "site/src/request_card.Say.withdraw: No longer needed": "ไม่ต้องการแล้ว",
  "site/src/request_card.Say.withdraw_answer: Take them off": "นำออกจากคิว",
  "site/src/request_card.Say.withdraw_detail: If they ask again, they'll join the end of the line.": "หากขอยืมอีกจะต้องต่อท้ายคิว",
  "site/src/request_card.Say.withdraw_question: Take {name} off the list?": "นำ {name} ออกจากคิวหรือไม่",
  "site/src/request_dialog.Say.add: Add to the list": "เพิ่มเข้าคิว",
  "site/src/request_dialog.Say.added: They're on the waiting list.": "เพิ่มเข้าคิวรอยืมแล้ว",
  "site/src/request_dialog.Say.choose: Choose one…": "เลือก…",
  "site/src/request_dialog.Say.household: Household": "ครัวเรือน",
  "site/src/request_dialog.Say.kind: What do they need?": "ต้องการอะไร",
  "site/src/request_dialog.Say.new_household: They aren't in the book yet": "ยังไม่มีบ้านนี้ในสมุด",
  "site/src/request_dialog.Say.reason: Who is it for, and why? (optional)": "ยืมให้ใคร เพราะอะไร (ถ้ามี)",
  "site/src/request_dialog.Say.title: Someone needs an item": "มีคนขอยืม",
  "site/src/reset_screens.Say.back: Back": "กลับ",
  "site/src/reset_screens.Say.choose: Choose a password": "ตั้งรหัสผ่าน",
  "site/src/reset_screens.Say.email: Email": "อีเมล",
  "site/src/reset_screens.Say.forgot: Forgot your password?": "ลืมรหัสผ่าน",
  "site/src/reset_screens.Say.is_set: Your password has been set.": "ตั้งรหัสผ่านแล้ว",
  "site/src/reset_screens.Say.new_link: Get a new link": "ขอลิงก์ใหม่",
  "site/src/reset_screens.Say.password: Password": "รหัสผ่าน",
  "site/src/reset_screens.Say.send: Send a link": "ส่งลิงก์",
  "site/src/reset_screens.Say.sent: If that address has an account, a link is on its way. We send at most one every ten minutes. If your invitation has expired, ask to be invited again.": "หากอีเมลนี้มีบัญชีอยู่ ระบบจะส่งลิงก์ไปให้ โดยส่งได้สิบนาทีต่อครั้ง หากคำเชิญหมดอายุ กรุณาขอคำเชิญใหม่",
  "site/src/reset_screens.Say.set: Set password": "ตั้งรหัสผ่าน",
  "site/src/reset_screens.Say.sign_in: Sign in with it": "เข้าสู่ระบบด้วยรหัสผ่านนี้",
  "site/src/ruling_out.Say.keeps_place: They keep their place in line. Any item that's added later counts as suiting them.": "บ้านนี้ยังอยู่ในคิวลำดับเดิม อุปกรณ์ที่เพิ่มเข้ามาภายหลังจะถือว่าเหมาะ",
  "site/src/ruling_out.Say.legend: Tick any that won't suit": "ทำเครื่องหมายชิ้นที่ไม่เหมาะ",
  "site/src/ruling_out.Say.no_items: The village has none of these to rule out.": "หมู่บ้านไม่มีอุปกรณ์ชนิดนี้ให้เลือก",
  "site/src/ruling_out.Say.title: What doesn't suit them?": "ชิ้นไหนไม่เหมาะกับบ้านนี้",
  "site/src/shelf_parts.Say.close: Close": "ปิด",
  "site/src/shelf_parts.Say.kept: This is kept for someone who is waiting.": "ชิ้นนี้กันไว้ให้บ้านที่รออยู่",
  "site/src/shelf_parts.Say.kept_if_earlier: A loan that's dated before they asked doesn't meet their request, and this is kept for those who are waiting.": "การยืมที่ลงวันที่ก่อนวันที่มาขอไม่นับว่าได้ตามคำขอ และชิ้นนี้กันไว้ให้บ้านที่รออยู่",
  "site/src/shelf_parts.Say.out_of_turn: Lend it out of turn": "ให้ยืมข้ามคิว",
  "site/src/shelf_parts.Say.waiting: Waiting to hear what's on the shelf. This will fill in when there's a signal.": "กำลังรอรายการอุปกรณ์ที่ว่าง รายการจะแสดงขึ้นเองเมื่อมีสัญญาณ",
  "site/src/sign_in.Say.again: Sign in again": "เข้าสู่ระบบอีกครั้ง",
  "site/src/sign_in.Say.email: Email": "อีเมล",
  "site/src/sign_in.Say.introduction: The village health volunteers' lending book. The coordinator can invite you.": "สมุดยืมอุปกรณ์ของ อสม. ขอคำเชิญได้จากผู้ประสานงาน",
  "site/src/sign_in.Say.leave: Continue as a visitor": "ไปต่อโดยไม่เข้าสู่ระบบ",
  "site/src/sign_in.Say.session_ended: Your session has ended.": "การเข้าสู่ระบบหมดอายุแล้ว",
  "site/src/sign_in.Say.sign_in: Sign in": "เข้าสู่ระบบ",
  "site/src/sign_in.Say.title: Asking for the Wheelchair Back": "ขอรถเข็นคืน",
  "site/src/stock.Say.lent: lent": "ให้ยืมอยู่",
  "site/src/stock.Say.on_shelf: on the shelf": "ว่าง",
  "site/src/stock.Say.unsuited: {count, plural, one {# request that nothing suits} other {# requests that nothing suits}}": "{count, plural, other {มี # คำขอที่ไม่มีอุปกรณ์เหมาะ}}",
  "site/src/stock.Say.waiting: waiting": "รอคิว",
  "site/src/swap_dialog.Say.carries_on: {thing} goes to repair. The loan keeps its date and its guarantee.": "{thing} จะถูกส่งซ่อม วันที่ยืมและระยะรับรองยังคงเดิม",
  "site/src/swap_dialog.Say.empty_shelf: There's nothing on the shelf to swap it for.": "ตอนนี้ไม่มีอุปกรณ์ชนิดเดียวกันว่างให้เปลี่ยน",
  "site/src/swap_dialog.Say.for_good: A swap can't be undone.": "เมื่อเปลี่ยนแล้วจะยกเลิกไม่ได้",
  "site/src/swap_dialog.Say.item: Swap it for": "เปลี่ยนเป็น",
  "site/src/swap_dialog.Say.not_spare: The new one won't be marked as spare, unless they offer it too.": "ชิ้นใหม่จะไม่นับว่ายินดีคืน จนกว่าบ้านนี้จะแจ้งอีกครั้ง",
  "site/src/swap_dialog.Say.record: Record the swap": "บันทึกการเปลี่ยน",
  "site/src/swap_dialog.Say.recorded: The swap is in the book.": "บันทึกการเปลี่ยนแล้ว",
  "site/src/swap_dialog.Say.ruled_out: They ruled this one out when they asked, so it may not suit them.": "บ้านนี้ระบุไว้ตอนมาขอว่าชิ้นนี้ไม่เหมาะ จึงอาจใช้ไม่ได้",
  "site/src/swap_dialog.Say.title: Swap {thing}": "เปลี่ยน{thing}",
  "site/src/today_screen.Say.add: Someone needs an item": "มีคนขอยืม",
  "site/src/today_screen.Say.first_steps: Starting the book": "เริ่มใช้สมุด",
  "site/src/today_screen.Say.greeting: Hello, {name}": "สวัสดี {name}",
  "site/src/today_screen.Say.no_visits: There's nobody for you to ask today.": "วันนี้คุณไม่ต้องไปถามบ้านไหน",
  "site/src/today_screen.Say.ready: Ready to hand over": "พร้อมส่งมอบ",
  "site/src/today_screen.Say.step_equipment: Set the guaranteed periods, and add the equipment": "กำหนดระยะรับรอง และเพิ่มอุปกรณ์",
  "site/src/today_screen.Say.step_households: Add each household that has something already, and the day that it was lent": "เพิ่มบ้านที่ยืมอยู่แล้ว พร้อมวันที่ยืม",
  "site/src/today_screen.Say.step_volunteers: Invite the volunteers": "เชิญ อสม.",
  "site/src/today_screen.Say.stock: Across the village": "ภาพรวมของหมู่บ้าน",
  "site/src/today_screen.Say.summary: {visits, plural, =0 {No visits} one {# visit} other {# visits}} to make, and {ready, plural, =0 {nothing} one {# item} other {# items}} to hand over.": "{visits, plural, =0 {ไม่มีบ้านที่ต้องไปถาม} other {ต้องไปถาม # รายการ}} และ{ready, plural, =0 {ไม่มีอุปกรณ์รอส่งมอบ} other {มีอุปกรณ์รอส่งมอบ # ชิ้น}}",
  "site/src/today_screen.Say.visits: Whom to ask": "บ้านที่ควรไปถาม",
  "site/src/visit_card.Say.offered: They said on {day} that they could spare it.": "บ้านนี้แจ้งเมื่อ {day} ว่ายินดีคืน",
  "site/src/visit_card.Say.oldest: They've had it since {lent}, and their guarantee ended on {ended}.": "ยืมมาตั้งแต่ {lent} และครบระยะรับรองเมื่อ {ended}",
  "site/src/visit_card.Say.spare: Spare": "ยินดีคืน",
  "site/src/visit_card.Say.waited: {days, plural, =0 {Someone asked for one today.} one {Someone has waited # day for one.} other {Someone has waited # days for one.}}": "{days, plural, =0 {วันนี้มีคนมาขอยืม} other {มีคนรอมาแล้ว # วัน}}",
  "site/src/visit_card.Say.words: “How is everyone? Is the {kind, select, wheelchair {wheelchair} walker {walker} other {bed}} still a help? If it is, please keep it. If not, a neighbor could use it.”": "“ที่บ้านสบายดีกันไหม ยังได้ใช้{kind, select, wheelchair {รถเข็น} walker {วอล์กเกอร์} other {เตียงพับ}}อยู่หรือเปล่า ถ้ายังใช้ก็เก็บไว้ได้เลยนะ ถ้าไม่ได้ใช้แล้ว พอดีมีเพื่อนบ้านต้องการอยู่”",
  "site/src/visit_card.Say.words_for_offer: “You kindly said that you could spare the {kind, select, wheelchair {wheelchair} walker {walker} other {bed}}. Is that still so? A neighbor could use it now.”": "“ที่เคยมีน้ำใจบอกไว้ว่าคืน{kind, select, wheelchair {รถเข็น} walker {วอล์กเกอร์} other {เตียงพับ}}ได้ ตอนนี้ยังสะดวกอยู่ไหม พอดีมีเพื่อนบ้านต้องการใช้”",
  "site/src/visit_card.Say.you_might_say: You might say": "อาจพูดว่า",
  "site/src/waiting_screen.Say.add: Someone needs an item": "มีคนขอยืม",
  "site/src/waiting_screen.Say.introduction: Those who have waited longest come first, for whatever suits them.": "บ้านที่รอนานที่สุดจะได้อุปกรณ์ที่เหมาะก่อน",
  "site/src/waiting_screen.Say.title: Waiting list": "คิวรอยืม",
  "site/src/waiting_screen.Say.waiting: {count, plural, =0 {Nobody is waiting} one {# household is waiting} other {# households are waiting}}": "{count, plural, =0 {ไม่มีใครรอ} other {รออยู่ # ครัวเรือน}}",
  "text: Keep mine": "ใช้ของฉัน",
  "text: Use theirs": "ใช้ของเขา",
  "text: This changed while you were editing.": "ข้อมูลนี้เปลี่ยนไประหว่างที่คุณแก้ไข",
  "text: This isn't valid.": "ข้อมูลไม่ถูกต้อง",
  "text: Enter a whole number.": "กรุณากรอกจำนวนเต็ม",
  "text: Enter a date.": "กรุณากรอกวันที่",
  "text: Choose one of the options.": "กรุณาเลือกหนึ่งตัวเลือก",
  "text: Part of this form may not have loaded. Continue anyway?": "แบบฟอร์มอาจโหลดไม่ครบ จะทำต่อหรือไม่",
  "text: This form hasn't finished loading. Please try again.": "แบบฟอร์มยังโหลดไม่เสร็จ กรุณาลองใหม่",
  "text: This page changed before you could answer “{text}”": "หน้านี้เปลี่ยนไปก่อนที่คุณจะตอบ “{text}”",
  "text: Signing out. Please keep this page open while your changes are sent.": "กำลังออกจากระบบ กรุณาเปิดหน้านี้ไว้ระหว่างส่งข้อมูล",
  "text: You're signed out on this device. Waiting for the server.": "ออกจากระบบบนเครื่องนี้แล้ว กำลังรอเซิร์ฟเวอร์",
  "text: There's nothing at this address.": "ไม่พบหน้านี้",
  "text: That wasn't saved, because the server can't be reached. Please try again.": "ยังไม่ได้บันทึก เพราะติดต่อเซิร์ฟเวอร์ไม่ได้ กรุณาลองใหม่",
  "text: Something wasn't saved, because you were being signed in or out. Please try again.": "มีบางอย่างยังไม่ได้บันทึก เพราะกำลังเข้าหรือออกจากระบบ กรุณาลองใหม่",
  "text: {reason} An earlier try may have been saved, so please check.": "{reason} ครั้งก่อนอาจบันทึกไปแล้ว กรุณาตรวจสอบ",
  "text: Part of it may have been done, so please check.": "อาจทำไปแล้วบางส่วน กรุณาตรวจสอบ",
  "text: That wasn't saved, because this has changed since you opened it. Please check it and try again.": "ยังไม่ได้บันทึก เพราะข้อมูลเปลี่ยนไปหลังจากที่คุณเปิด กรุณาตรวจสอบแล้วลองใหม่",
  "text: A change wasn't kept, because its item has been closed, replaced or removed.": "การแก้ไขไม่ได้ถูกเก็บไว้ เพราะรายการนั้นถูกปิด แทนที่ หรือลบแล้ว",
  "text: Waiting for the server. Please keep this page open.": "กำลังรอเซิร์ฟเวอร์ กรุณาเปิดหน้านี้ไว้",
  "text: This page couldn't be brought up to date. It will keep trying.": "อัปเดตหน้านี้ไม่สำเร็จ ระบบจะลองต่อไป",
  "text: It will keep trying.": "ระบบจะลองต่อไป",
  "text: That was saved, but this page couldn't be brought up to date. {reason}": "บันทึกแล้ว แต่อัปเดตหน้านี้ไม่สำเร็จ {reason}",
  "text: A change made by the previous account may or may not have been saved.": "ไม่แน่ใจว่าการแก้ไขของบัญชีก่อนหน้าถูกบันทึกหรือไม่",
  "text: Your last change may not have been saved before you left. Please check.": "การแก้ไขล่าสุดอาจยังไม่ได้บันทึกก่อนที่คุณจะออกไป กรุณาตรวจสอบ",
  "text: Your last change wasn't saved before you left.": "การแก้ไขล่าสุดยังไม่ได้บันทึกก่อนที่คุณจะออกไป",
  "text: There have been too many tries. Please wait a while, and try again.": "ลองหลายครั้งเกินไป กรุณารอสักครู่แล้วลองใหม่",
  "text: Your earlier try was saved, so this one wasn't sent. Please check.": "ครั้งก่อนบันทึกแล้ว จึงไม่ได้ส่งครั้งนี้ กรุณาตรวจสอบ",
  "text: Your earlier try may have been saved, so this one wasn't sent. Please check, and try again if you still need to.": "ครั้งก่อนอาจบันทึกไปแล้ว จึงไม่ได้ส่งครั้งนี้ กรุณาตรวจสอบ แล้วลองใหม่หากยังจำเป็น",
  "text: That didn't get through, and wasn't saved. Please try again.": "ส่งไม่สำเร็จและยังไม่ได้บันทึก กรุณาลองใหม่",
  "text: This page is out of date. Please reload it.": "หน้านี้ไม่เป็นปัจจุบัน กรุณาโหลดใหม่",
  "text: That was saved, but this page is out of date. Please reload it.": "บันทึกแล้ว แต่หน้านี้ไม่เป็นปัจจุบัน กรุณาโหลดใหม่",
  "text: That was saved, but the server's reply was lost. Please reload the page.": "บันทึกแล้ว แต่ไม่ได้รับคำตอบจากเซิร์ฟเวอร์ กรุณาโหลดหน้าใหม่",
  "text: The server isn't answering, so your change may not have been saved. This page will keep checking.": "เซิร์ฟเวอร์ไม่ตอบ การแก้ไขอาจยังไม่ได้บันทึก ระบบจะตรวจสอบต่อไป",
  "text: The change that this page was checking on was saved after all.": "การแก้ไขที่รอตรวจสอบได้รับการบันทึกแล้ว",
  "text: That was the same as your earlier try, so it's been saved only once.": "ข้อมูลเหมือนกับครั้งก่อน จึงบันทึกเพียงครั้งเดียว",
  "text: The server refused to sign you out, so you may still be signed in.": "ออกจากระบบไม่สำเร็จ คุณอาจยังอยู่ในระบบ",
  "text: The server didn't answer. Please try again.": "เซิร์ฟเวอร์ไม่ตอบ กรุณาลองใหม่",
  "text: You're signed in now. Please try again.": "เข้าสู่ระบบแล้ว กรุณาลองใหม่",
  "text: Done": "เสร็จ",
  "text: Dismiss": "ปิด",
  "text: Some changes haven't been saved. Sign out anyway?": "ยังมีข้อมูลที่ไม่ได้บันทึก จะออกจากระบบหรือไม่",
  "text: This page has changed, and your text may not have been saved. You had typed: “{text}”": "หน้านี้เปลี่ยนไป ข้อความของคุณอาจยังไม่ได้บันทึก คุณพิมพ์ไว้ว่า “{text}”",
  "text: Enter the year in full.": "กรุณากรอกปีให้ครบสี่หลัก",
  "text: That could be two numbers. Write {whole} or {decimal}.": "ตัวเลขนี้อ่านได้สองแบบ กรุณาเขียน {whole} หรือ {decimal}",
  "text: This changed to “{text}” while you were editing.": "ข้อมูลนี้เปลี่ยนเป็น “{text}” ระหว่างที่คุณแก้ไข",
  "text: This page changed as it loaded, so nothing was done. Please try again.": "หน้านี้เปลี่ยนไประหว่างโหลด จึงยังไม่ได้ทำรายการ กรุณาลองใหม่",
  "text: Some of what you typed was missed while the form was busy. Please check the form before you send it.": "ข้อความบางส่วนตกหล่นระหว่างที่แบบฟอร์มกำลังทำงาน กรุณาตรวจสอบก่อนส่ง",
  "text: The form was busy, so it didn't take what you typed: “{text}”": "แบบฟอร์มกำลังทำงาน จึงไม่ได้รับข้อความ “{text}”",
  "text: The form was busy, so your last press didn't count.": "แบบฟอร์มกำลังทำงาน การกดครั้งล่าสุดจึงไม่มีผล",
  "text: This is required.": "กรุณากรอกช่องนี้",
  "text: That changed just as you pressed it, so nothing was done. Please check it and press again.": "ข้อมูลเปลี่ยนไปขณะที่คุณกด จึงยังไม่ได้ทำรายการ กรุณาตรวจสอบแล้วกดอีกครั้ง",
  "text: Please sign in.": "กรุณาเข้าสู่ระบบ",
  "text: The server refused that.": "เซิร์ฟเวอร์ปฏิเสธรายการนี้",
  "text: Something went wrong.": "เกิดข้อผิดพลาด",
  "text: The server can't be reached. Please try again.": "ติดต่อเซิร์ฟเวอร์ไม่ได้ กรุณาลองใหม่",
  "text: This may or may not have been saved. Please check.": "ไม่แน่ใจว่าบันทึกแล้วหรือไม่ กรุณาตรวจสอบ",
  "text: This page did not load fully.": "หน้านี้โหลดไม่ครบ",
  "text: Reload": "โหลดใหม่",
  "text: (what you haven't saved will be lost)": "(ข้อมูลที่ยังไม่ได้บันทึกจะหายไป)",
  "text: What you had typed here has been put back.": "นำข้อความที่คุณพิมพ์ไว้กลับมาแล้ว",
  "text: Keep this to 500 characters.": "เขียนได้ไม่เกิน 500 ตัวอักษร",
  "text: Enter a label of up to 20 characters.": "กรุณากรอกหมายเลขไม่เกิน 20 ตัวอักษร",
  "text: Enter a name of up to 100 characters.": "กรุณากรอกชื่อไม่เกิน 100 ตัวอักษร",
  "text: Keep the address to 200 characters.": "ที่อยู่ยาวได้ไม่เกิน 200 ตัวอักษร",
  "text: Keep the number to 30 characters.": "เบอร์โทรยาวได้ไม่เกิน 30 ตัวอักษร",
  "text: Enter a number of days from 1 to 3,650.": "กรุณากรอกจำนวนวันตั้งแต่ 1 ถึง 3,650",
  "text: Cancel": "ยกเลิก",
  "text: OK": "ตกลง",
  "text: Notifications": "การแจ้งเตือน",
  "text: This browser is too old for this page, so parts of it may not work.": "เบราว์เซอร์นี้เก่าเกินไป บางส่วนอาจใช้งานไม่ได้",
  "text: A password has to be 1 to 4,096 bytes.": "รหัสผ่านต้องยาว 1 ถึง 4,096 ไบต์",
  "text: A return can only be undone on the same day, while the item is still on the shelf.": "ยกเลิกการคืนได้เฉพาะภายในวันเดียวกัน และอุปกรณ์ต้องยังว่างอยู่",
  "text: A service that this site needs isn't available. Please try again.": "บริการที่ระบบต้องใช้ไม่พร้อม กรุณาลองใหม่",
  "text: Another item already has that label.": "มีอุปกรณ์อื่นใช้หมายเลขนี้แล้ว",
  "text: Give their households to another volunteer first.": "กรุณาย้ายครัวเรือนให้ อสม. คนอื่นก่อน",
  "text: Only the coordinator can add a household for another volunteer.": "เฉพาะผู้ประสานงานเท่านั้นที่เพิ่มครัวเรือนให้ อสม. คนอื่นได้",
  "text: Say why it was a mistake.": "กรุณาระบุว่าบันทึกผิดอย่างไร",
  "text: Sign in again first.": "กรุณาเข้าสู่ระบบอีกครั้งก่อน",
  "text: That account has been disabled.": "บัญชีนี้ถูกปิดแล้ว",
  "text: That account needs a code to sign in, and this page can't take one.": "บัญชีนี้ต้องใช้รหัสยืนยัน ซึ่งหน้านี้ไม่รองรับ",
  "text: That day hasn't come yet. The year is the Western one, such as 2027.": "ยังไม่ถึงวันนั้น กรุณาใช้ปี ค.ศ. เช่น 2027",
  "text: That didn't go through, because this has changed since you saw it. Please check it and try again.": "ทำรายการไม่สำเร็จ เพราะข้อมูลเปลี่ยนไปหลังจากที่คุณเห็น กรุณาตรวจสอบแล้วลองใหม่",
  "text: That email address already has an account. If it's yours, sign in.": "อีเมลนี้มีบัญชีอยู่แล้ว หากเป็นของคุณ กรุณาเข้าสู่ระบบ",
  "text: That household isn't in the book.": "ไม่พบครัวเรือนนี้ในสมุด",
  "text: That isn't a valid email address.": "อีเมลไม่ถูกต้อง",
  "text: That isn't a valid name or email address.": "ชื่อหรืออีเมลไม่ถูกต้อง",
  "text: That isn't your current password.": "รหัสผ่านปัจจุบันไม่ถูกต้อง",
  "text: That isn't your password.": "รหัสผ่านไม่ถูกต้อง",
  "text: That item has already come back.": "อุปกรณ์ชิ้นนี้ได้คืนแล้ว",
  "text: That item has been lent to them again since, so this can't be undone.": "ครัวเรือนนี้ยืมอุปกรณ์ชิ้นนี้ใหม่แล้ว จึงยกเลิกการคืนครั้งนี้ไม่ได้",
  "text: That item is already marked as spare.": "บันทึกไว้แล้วว่ายินดีคืนอุปกรณ์ชิ้นนี้",
  "text: That item is no longer on the shelf.": "อุปกรณ์ชิ้นนี้ไม่ว่างแล้ว",
  "text: That item isn't in the book.": "ไม่พบอุปกรณ์นี้ในสมุด",
  "text: That item isn't marked as spare.": "อุปกรณ์ชิ้นนี้ไม่ได้บันทึกว่ายินดีคืน",
  "text: That loan isn't in the book. It may have been canceled.": "ไม่พบการยืมนี้ในสมุด อาจถูกยกเลิกไปแล้ว",
  "text: That name or email address already has an account.": "ชื่อหรืออีเมลนี้มีบัญชีอยู่แล้ว",
  "text: That name or email address already has an account. If it's yours, sign in.": "ชื่อหรืออีเมลนี้มีบัญชีอยู่แล้ว หากเป็นของคุณ กรุณาเข้าสู่ระบบ",
  "text: That password is too common.": "รหัสผ่านนี้เดาง่ายเกินไป",
  "text: That person isn't in the book.": "ไม่พบคนนี้ในสมุด",
  "text: That request is no longer waiting. It has been met or withdrawn.": "คำขอนี้ไม่อยู่ในคิวแล้ว เพราะได้รับอุปกรณ์หรือยกเลิกไปแล้ว",
  "text: That volunteer has left. Choose another.": "อสม. คนนี้ออกแล้ว กรุณาเลือกคนอื่น",
  "text: That's only for the household's own volunteer or the coordinator.": "เฉพาะ อสม. ที่ดูแลบ้านนี้หรือผู้ประสานงานเท่านั้น",
  "text: That's too long ago. Write the whole year, such as 2027.": "วันที่ย้อนหลังนานเกินไป กรุณาเขียนปี ค.ศ. ให้ครบ เช่น 2027",
  "text: The password is too long. It can be at most {count} bytes.": "รหัสผ่านยาวเกินไป ต้องไม่เกิน {count} ไบต์",
  "text: The password is too long. It can have at most {count} characters.": "รหัสผ่านยาวเกินไป ต้องไม่เกิน {count} ตัวอักษร",
  "text: The password is too short. It needs at least {count} characters.": "รหัสผ่านสั้นเกินไป ต้องมีอย่างน้อย {count} ตัวอักษร",
  "text: There have been too many attempts. Try again later.": "ลองหลายครั้งเกินไป กรุณาลองใหม่ภายหลัง",
  "text: This household is already waiting for one of those.": "บ้านนี้อยู่ในคิวรออุปกรณ์ชนิดนี้แล้ว",
  "text: This is with a household. Record its return first.": "อุปกรณ์ชิ้นนี้ให้ยืมอยู่ กรุณาบันทึกการคืนก่อน",
  "text: This link has been used or has expired.": "ลิงก์นี้ถูกใช้ไปแล้วหรือหมดอายุ",
  "text: This loan can't be canceled, since a continuing need was recorded on it. The household was visited and told a day.": "ยกเลิกการยืมนี้ไม่ได้ เพราะเคยบันทึกว่ายังต้องใช้ ได้ไปเยี่ยมและแจ้งวันที่รับรองกับบ้านนี้แล้ว",
  "text: This loan can't be canceled, since it has come back and its guarantee has ended.": "ยกเลิกการยืมนี้ไม่ได้ เพราะได้คืนแล้วและครบระยะรับรองแล้ว",
  "text: This loan is still guaranteed, so there's no need to ask about it.": "ยังอยู่ในระยะรับรอง จึงไม่ต้องไปถาม",
  "text: This site can't send email yet.": "ระบบยังส่งอีเมลไม่ได้",
  "text: This site has no room to save that. Please try again later.": "ระบบไม่มีพื้นที่บันทึก กรุณาลองใหม่ภายหลัง",
  "text: Those details don't match an account.": "อีเมลหรือรหัสผ่านไม่ถูกต้อง",
  "text: Write the note first.": "กรุณาเขียนบันทึกก่อน",
  "text: You don't have enough storage left for that.": "พื้นที่เก็บข้อมูลของคุณไม่พอ",
  "text: You sign in with your organization's account, so you can't add another way to sign in.": "คุณเข้าสู่ระบบด้วยบัญชีของหน่วยงาน จึงเพิ่มวิธีเข้าสู่ระบบอื่นไม่ได้",
  "text: Choose among the items of that kind that aren't retired.": "กรุณาเลือกจากอุปกรณ์ชนิดนี้ที่ยังไม่เลิกใช้",
  "text: This household has ruled that item out, so it can't meet their request.": "บ้านนี้ระบุว่าชิ้นนี้ไม่เหมาะ จึงให้ยืมตามคำขอนี้ไม่ได้",
  "text: That item is kept for someone who is waiting. Only the coordinator can lend out of turn.": "ชิ้นนี้กันไว้ให้บ้านที่รออยู่ เฉพาะผู้ประสานงานเท่านั้นที่ให้ยืมข้ามคิวได้",
  "text: Their request can't come back now, so only an ordinary return can be recorded.": "คำขอของบ้านนี้กลับเข้าคิวไม่ได้แล้ว จึงบันทึกได้เฉพาะการคืนตามปกติ",
  "text: This came back because it didn't suit, which can't be undone.": "ชิ้นนี้คืนมาเพราะไม่เหมาะ จึงยกเลิกการคืนไม่ได้",
  "text: Choose another item of the same kind.": "กรุณาเลือกอุปกรณ์ชิ้นอื่นที่เป็นชนิดเดียวกัน"
}
