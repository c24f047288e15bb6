// What the dispatcher needs to know.
import widgets/dialog { Dialog }
import widgets/shortcuts
import ../keys

pub view Help(on.close) {
  <Dialog class="help" aria-label="How it works" on.close={on.close()}>
    <h2 tabindex="-1" autofocus>"How it works"</h2>
    <div class="parts">
      <div>
        <p>
          <b>"Your job"</b>
          " is to send the agreed total across the border by each midnight, and to supply homes and a power station on the way. Burn as little fuel as you can."
        </p>
        <p>
          <b>"The pipe is your store."</b>
          " Each bar of pressure in a section holds 60 tonnes. On a cold evening more gas leaves than can come in, so pack the line beforehand. A change at Ashby takes hours to reach the border."
        </p>
        <p>
          <b>"Valves keep the limits."</b>
          " A section at its lowest pressure passes on only what reaches it, and someone may go short. The charts mark those hours in red."
        </p>
        <p>
          <b>"The recommendation"</b>
          " looks to the end of the shift. If it can’t serve everyone, homes come first: it never cuts them by more than your own schedule would, or than shutting off the border and the power station would. Within that, it counts a tonne short as 10 for homes, 3 for the border and 1 for the power station, and says who goes without. While the plan that you’re following has a cut, it plans again every hour. It can’t see news coming, so you may do better by keeping more in hand."
        </p>
        <p>
          <b>"A border cut can be sent a day later."</b>
          " The button beside a cut of Monday’s or Tuesday’s total takes those tonnes off that day and adds them to the next, and you get one new plan for both. It offers as much as can be moved: no day’s total can go over 14,400 t, or under what has crossed or was ordered for the hours gone. Once all of a cut is moved, the new plan doesn’t cut that day’s total again if it can help it. Gas that’s moved isn’t a shortfall. Only you can make a move, and Undo doesn’t take it back."
        </p>
        <p>
          <b>"The reserve"</b>
          " is how much gas you want kept in hand, which means above the sections’ lowest pressures. The plan builds it with the compressors, and ends each hour with that much, or as near as it can. Deliveries and half a bar inside the limits come first, so it’s spent to serve a customer and then built again. The recommendation says when it falls under the reserve, and how much more fuel it burns."
        </p>
        <p>
          <b>"What if a station trips?"</b>
          " Choose a station and an hour. Your schedule runs until then on what’s known now, and the station stops. You’re shown how many whole hours go by before anyone gets less for it, if you change nothing, and what each fix would cost. Asking changes nothing."
        </p>
        <p><b>"Point at any chart"</b>" to see the line at that hour."</p>
        <p>
          <b>"To draw with the keyboard,"</b>
          " tab to a chart of your schedule. Left and Right choose an hour, Up and Down set it, Page Up and Page Down go ten at a time, and Shift with Left or Right carries its level along."
        </p>
      </div>
      <shortcuts.Sheet commands={keys.commands}/>
    </div>
    <footer><button class="primary" on.click={on.close()}>"Close"</button></footer>
  </Dialog>
}
