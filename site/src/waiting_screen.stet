// The line for each kind of item.
import icons { Icon }
import messages
import ../../src/book { Kind }
import ../../src/waiting { Place, ShownRequest }
import ./kinds { Tile }
import ./layout { Shell }
import ./order_of_asking { OrderOfAsking }
import ./request_card { RequestCard }
import ./request_dialog { RequestDialog }

view WaitingScreen() at "/waiting" in Shell {
  live requests = await Server.waiting.requests()
  live order = await Server.waiting.order_of_asking()
  var is_adding = false

  <title>{say(:title)}</title>
  <header>
    <hgroup><h1>{say(:title)}</h1><p>{say(:introduction)}</p></hgroup>
    <button class="primary" on.click={@is_adding = true}>
      <Icon name={icons.plus}/>{say(:add)}
    </button>
  </header>
  for kind in Kind.all {
    <Line
      kind={kind}
      requests={@requests.filter(request => request.kind == kind)}
      order={@order.filter(place => place.borrowing.loan.thing.kind == kind)}
    />
  }
  if @is_adding { <RequestDialog on.close={@is_adding = false}/> }
}

view Line(kind: Kind, requests: [ShownRequest], order: [Place]) {
  <section id={kind.name} class="stack">
    <header class="titled">
      <Tile kind={kind}/>
      <hgroup><h2>{kinds.plural(kind)}</h2><p>{say(:waiting(requests.size))}</p></hgroup>
    </header>
    <div class="line">
      if not requests.is_empty() {
        <ol class="cards single">
          for request in requests { <RequestCard request={request}/> }
        </ol>
      }
      if not order.is_empty() { <OrderOfAsking order={order}/> }
    </div>
  </section>
}

table Say             | text: Literal? {
  title               | `Waiting list`
  introduction        | `Those who have waited longest come first, for whatever suits them.`
  add                 | `Someone needs an item`
  waiting(count: Int) | `{count, plural, =0 {Nobody is waiting} one {# household is waiting} other {# households are waiting}}`
}

Say is translated
