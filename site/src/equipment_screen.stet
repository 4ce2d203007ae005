// Everything that the village has to lend, by kind.
import icons { Icon }
import locale
import messages
import ../../src/account
import ../../src/book { Kind }
import ../../src/equipment { ListedItem }
import ../../src/periods
import ./contact { HouseholdName }
import ./guarantee { Guarantee }
import ./equipment_forms { ItemDialog, NewItemDialog, PeriodDialog, condition_name }
import ./kinds { Tile }
import ./layout { Shell }

view EquipmentScreen() at "/equipment" in Shell {
  live me = await Server.account.me()
  live items = await Server.equipment.list()

  <title>{say(:title)}</title>
  <header><hgroup><h1>{say(:title)}</h1><p>{say(:introduction)}</p></hgroup></header>
  for kind in Kind.all {
    <KindSection kind={kind} items={of_kind(@items, kind)} may_edit={@me.is_coordinator}/>
  }
}

fn of_kind(items: [ListedItem], kind: Kind) -> List<ListedItem> {
  var found = items.filter(item => item.kind == kind)
  locale.sort_by(edit found, item => item.details.label)
  found.sorted_by(item => item.details.condition is :retired)
}

view KindSection(kind: Kind, items: [ListedItem], may_edit: Bool) {
  live period = Server.periods.days(kind)
  var is_adding = false
  var is_setting_period = false

  <section id={kind.name} class="stack">
    <header class="titled">
      <Tile kind={kind}/>
      <hgroup>
        <h2>{kinds.plural(kind)}</h2>
        if @period is some(days) {
          <p class="period">
            <span>{say(:period(days))}</span>
            if may_edit {
              <button
                class="link"
                aria-label={say(:change_period(kind))}
                on.click={@is_setting_period = true}
              >
                {say(:change)}
              </button>
            }
          </p>
        }
      </hgroup>
      if may_edit {
        <button on.click={@is_adding = true}><Icon name={icons.plus}/>{say(:add(kind))}</button>
      }
    </header>
    if items.is_empty() { <p class="empty">{say(:no_items)}</p> }
    <ul class="cards">
      for item in items { <ItemCard item={item} may_edit={may_edit}/> }
    </ul>
    if @is_adding {
      <NewItemDialog kind={kind} on.close={@is_adding = false}/>
    }
    if @is_setting_period and @period is some(days) {
      <PeriodDialog kind={kind} days={days} on.close={@is_setting_period = false}/>
    }
  </section>
}

view ItemCard(item: ListedItem, may_edit: Bool) {
  var is_editing = false

  <li class="item card kind-{item.kind.name}">
    <header class="titled">
      <hgroup>
        <h3>{item.details.label}</h3>
        if not item.details.note.is_blank() { <p>{item.details.note}</p> }
      </hgroup>
      match item.whereabouts {
        :on_shelf => <span class="badge success">{say(:on_shelf)}</span>
        :set_aside => <span class="badge" class.warning={item.details.condition is :in_repair}>
          {condition_name(item.details.condition)}
        </span>
        :lent(_, _) => <span class="badge">{say(:lent)}</span>
      }
      if may_edit {
        <button
          class="ghost icon"
          aria-label={say(:edit_item(item.details.label))}
          on.click={@is_editing = true}
        >
          <Icon name={icons.pencil}/>
        </button>
      }
    </header>
    if item.whereabouts is :lent(household, loan) {
      <p class="borrower"><HouseholdName household={household}/></p>
      <Guarantee loan={loan}/>
    }
    if @is_editing { <ItemDialog item={item} on.close={@is_editing = false}/> }
  </li>
}

table Say                   | text: Literal? {
  title                     | `Equipment`
  introduction              | `What the village has to lend, and where each thing is.`
  add(kind: Kind)           | `{kind, select, wheelchair {Add a wheelchair} walker {Add a walker} other {Add a folding bed}}`
  period(days: Int)         | `Guaranteed for {days, plural, one {# day} other {# days}}`
  change                    | `Change`
  change_period(kind: Kind) | `Change the period for {kind, select, wheelchair {wheelchairs} walker {walkers} other {folding beds}}`
  no_items                  | `The coordinator hasn't added any yet.`
  on_shelf                  | `On the shelf`
  lent                      | `Lent`
  edit_item(label: Text)    | `Edit {label}`
}

Say is translated
