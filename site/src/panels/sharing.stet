// A route always has the same result, so a link that holds the route can show a friend the result.
import browser
import router
import ../book/customers { customer_with_id }
import ../rules/notation { read_route, write_route }
import ../state/plan
import ../state/turning

task play_shared_route {
  customer = customer_with_id(router.query("exercise") else "") else return
  stops = read_route(router.query("route") else "") else return
  turning.follow_link(customer, stops)

  // Otherwise a reload would bring the friend's route back.
  router.replace("?")
}

pub view LinkWarning() {
  if plan.is_borrowed {
    <p class="link-warning" role="alert">
      "This route came from a link, and Undo brings back yours. If you change or clear this one, it takes the place of yours."
    </p>
  }
}

fn link() -> Text {
  "{window.location.origin}{window.location.pathname}?exercise={plan.customer.id()}&route={write_route(plan.stops)}"
}

pub view ShareButton() {
  var address = link()
  var is_copied: Bool? = none

  <button on.click={@is_copied = await Clipboard.write(@address)}>
    if @is_copied == true { "Link copied" } else { "Copy a link to this" }
  </button>
  if @is_copied == false {
    <input readonly aria-label="Link to copy" value={@address}/>
  }
}
