// The inventor's notes on how everything works.
import icons { Icon }
import widgets/dialog
import widgets/shortcuts
import ../rules/part { Kind }
import ../state/commands { commands }
import ./toolbox { KindIcon }

table explanation(kind: Kind) -> Str {
  :piston  => "Sunlight melts its wax, which pushes the rod out. As the wax sets, a spring pulls the rod home. It moves only while it can overcome its load."
  :ratchet => "It winds the bucket up by 10 cm a tooth as the rod goes out, and never slips back. More teeth to a stroke make a heavier load."
  :shade   => "This parasol opens or folds with the rod, and cools whatever is in its shadow. Pistons, latches and the bucket cast shadows too."
  :latch   => "It holds a piston's shades until each end of the stroke, and then snaps them over. With one, a piston can shade itself, cool and fire again."
}

pub view Help() {
  var is_open = false

  <button
    class="ghost icon"
    aria-label="How it works"
    data-tip="How it works"
    on.click={@is_open = true}
  >
    <Icon name={icons.book_open}/>
  </button>
  if @is_open {
    <dialog.Dialog class="notes" aria-label="The inventor's notes" on.close={@is_open = false}>
      <header>
        <h2>"The inventor's notes"</h2>
        <button on.click={@is_open = false}>"Close"</button>
      </header>
      <p>
        "Lift the bucket out of the cave within a week. Parts that are linked move as one, so their pushes add up, and so do their loads."
      </p>
      <ul>
        for kind in Kind.all {
          <li><KindIcon kind={kind}/><p><b>"{kind.label}. "</b>{explanation(kind)}</p></li>
        }
      </ul>
      <h3>"Keys"</h3>
      <p>
        "Tab to the cave, and the arrow keys go from peg to peg. Enter places a part, picks one up or puts it down."
      </p>
      <shortcuts.Sheet commands={commands()}/>
    </dialog.Dialog>
  }
}
