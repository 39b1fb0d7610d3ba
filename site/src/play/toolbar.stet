import icons { Icon }
import ../art/plants { Cabbage, TornLeaves }
import ../rules/plots { Shade }
import ./trial { Trial }

pub view Toolbar(edit trial: Trial, edit brush: Shade) {
  <div class="toolbar">
    <div class="segmented" role="group" aria-label="Brush">
      <button aria-pressed={@brush == :trampled} on.click={@brush = :trampled}>
        <svg viewBox="-42 -42 84 84" aria-hidden="true">
          <circle r="41" fill="#654126"/><TornLeaves/>
        </svg>
        "Trampled"
      </button>
      <button aria-pressed={@brush == :spared} on.click={@brush = :spared}>
        <svg viewBox="-42 -42 84 84" aria-hidden="true"><Cabbage/></svg>
        "Spared"
      </button>
    </div>
    <small class="muted">"Right-click for the other brush"</small>
    // Each key replaces its button as it's disabled, which hands its focus to the group.
    <div class="history" role="group" aria-label="History" tabindex="-1">
      <button
        class="ghost icon"
        aria-label="Undo"
        data-tip="Undo"
        key={@trial.can_undo()}
        disabled={not @trial.can_undo()}
        on.click={@trial.undo()}
      >
        <Icon name={icons.undo_2}/>
      </button>
      <button
        class="ghost icon"
        aria-label="Redo"
        data-tip="Redo"
        key={@trial.can_redo()}
        disabled={not @trial.can_redo()}
        on.click={@trial.redo()}
      >
        <Icon name={icons.redo_2}/>
      </button>
      <button
        class="ghost icon"
        aria-label="Start over"
        data-tip="Start over"
        key={@trial.is_blank()}
        disabled={@trial.is_blank()}
        on.click={@trial.start_over()}
      >
        <Icon name={icons.eraser}/>
      </button>
    </div>
  </div>
}
