// The gas that's in hand now, and the form that sets how much of it to keep.
import ../desk
import ../rules/line { most_in_hand }
import ../rules/reserves { Reserve }
import ../words

pub view ReserveForm() {
  var typed = ""

  live problem = if @typed.is_blank() { none } else { problem_with(@typed, desk.shift.reserve) }

  fn set() {
    tonnes = whole_number(@typed) else return
    if @problem is not none { return }
    desk.bring_about(:reserve(tonnes))
    @typed = ""
  }

  <section class="panel reserve" aria-label="The reserve">
    <h2 class="eyebrow">"Gas in hand"</h2>
    <dl>
      <div>
        <dt>"In hand now"</dt>
        <dd class="hand">{words.whole(desk.shift.run.line().in_hand())}</dd>
      </div>
      <div><dt>"Reserve"</dt><dd class="kept">{words.whole(desk.shift.reserve)}</dd></div>
    </dl>
    <form on.submit={set()}>
      <label>
        "Reserve, in tonnes"
        <input
          inputmode="numeric"
          placeholder="0 to {most_in_hand.with_commas()}"
          aria-invalid={@problem is not none}
          value={edit @typed}
        />
      </label>
      <button disabled={@typed.is_blank() or @problem is not none}>"Set the reserve"</button>
    </form>
    <p class="refusal harm" aria-live="polite">{@problem else ""}</p>
  </section>
}

fn problem_with(typed: Str, current: Reserve) -> Text? {
  range = "from 0 to {most_in_hand.with_commas()}"
  tonnes = whole_number(typed) else return "It has to be a whole number of tonnes, {range}."
  if tonnes < 0 { return "It can’t be under 0 t." }
  if tonnes > most_in_hand {
    return "It can’t be over {words.whole(most_in_hand)}, which is all that a full line has in hand."
  }

  if tonnes == current { "That’s already the reserve." } else { none }
}

// This also reads a number as the page writes one, with its commas and its minus sign.
fn whole_number(typed: Str) -> Int? {
  text = typed.trim().replace("−", "-")
  number = try text.replace(",", "").to_int()
  if text.has(',') and text != number.with_commas() { none } else { number }
}

expect whole_number(" 4500 ") == 4500 and whole_number("4,500") == 4500
expect whole_number("45,00") is none and whole_number("4.500") is none
