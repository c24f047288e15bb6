// The button that sends a border cut on the next day, or the reason why it can't be sent.
import ../desk
import ../rules/orders
import ../rules/shortfalls { Shortfall }
import ../words

pub view MoveOffer(cut: Shortfall) {
  offer = desk.shift.offer_for(cut) else return

  match offer {
    :send(tonnes, next) => <button class="move small" on.click={desk.move(cut.day, tonnes)}>
      "Send {words.whole(tonnes)} on {next.label}"
    </button>
    :full(next) => <p class="unmoved">
      "None of it can be moved: {next.label}’s total is already {words.whole(orders.top_total)}, the most that a day can have."
    </p>
    :spent => <p class="unmoved">
      "None of it can be moved: all of {cut.day.label}’s total has crossed or was ordered for hours that have gone."
    </p>
  }
}
