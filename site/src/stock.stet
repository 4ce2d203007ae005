// How many of one kind are lent, on the shelf and wanted.
import messages
import ../../src/book { Kind }
import ../../src/equipment { ListedItem }
import ./kinds { Tile }

// `unsuited` is how many requests nothing suits.
pub view Stock(kind: Kind, items: [ListedItem], waiting: Int, unsuited: Int) {
  <li class="stock card">
    <Tile kind={kind}/>
    <h3><a href="/equipment#{kind.name}">{kinds.plural(kind)}</a></h3>
    <dl>
      <div>
        <dt>{say(:lent)}</dt><dd>"{items.count(item => item.whereabouts is :lent(_, _))}"</dd>
      </div>
      <div>
        <dt>{say(:on_shelf)}</dt><dd>"{items.count(item => item.whereabouts is :on_shelf)}"</dd>
      </div>
      <div class.warning={waiting > 0}><dt>{say(:waiting)}</dt><dd>"{waiting}"</dd></div>
    </dl>
    if unsuited > 0 { <p class="unsuited warning">{say(:unsuited(unsuited))}</p> }
  </li>
}

table Say              | text: Literal? {
  lent                 | `lent`
  on_shelf             | `on the shelf`
  waiting              | `waiting`
  unsuited(count: Int) | `{count, plural, one {# request that nothing suits} other {# requests that nothing suits}}`
}

Say is translated
