// What someone has submitted, with the means to widen their range.
import icons { Icon }
import widgets/dialog
import ../../share/brief { Brief }
import ../../share/ranges { Range }
import ../../src/entries { Submission }
import ./ideas { IdeaText }
import ./range_picker { RangePicker, describe, range_of, steps_of }

pub view OwnEntry(round_id: Str, brief: Brief, mine: Submission) {
  live pairs = brief.pair_count()
  var is_widening = false

  <aside class="card stack own-entry">
    <div class="row">
      <h2>"Your ranking"</h2>
      <span class="badge end"><Icon name={icons.lock}/>"Locked"</span>
    </div>
    <ol class="idea-list">
      for position in mine.order {
        <li><IdeaText ideas={brief.ideas} position={position}/></li>
      }
    </ol>
    if not mine.defense.is_blank() { <blockquote>{mine.defense}</blockquote> }
    if mine.craft is :observer { return }
    <div class="row own-range">
      <p><small>"You'd like to differ on"</small><strong>{describe(mine.range, @pairs)}</strong></p>
      if mine.range != Range { low: 0, high: @pairs } {
        <button class="end" on.click={@is_widening = true}>"Widen"</button>
      }
    </div>
    if @is_widening {
      <WidenDialog round_id={round_id} mine={mine} pairs={@pairs} on.close={@is_widening = false}/>
    }
  </aside>
}

view WidenDialog(round_id: Str, mine: Submission, pairs: Int, on.close) {
  var steps = steps_of(mine.range, pairs)

  <dialog.Dialog aria-label="Widen your range" on.close={on.close()}>
    <form
      on.submit={
        await Server.entries.widen(round_id, range_of(@steps, pairs))
        on.close()
      }
    >
      <hgroup>
        <h2>"Widen your range"</h2>
        <p>"It can't be narrowed again, since an offer may rest on it."</p>
      </hgroup>
      <RangePicker steps={edit @steps} order={mine.order}/>
      <footer>
        <button class="primary">"Widen my range"</button>
        <button type="button" on.click={on.close()}>"Cancel"</button>
      </footer>
    </form>
  </dialog.Dialog>
}
