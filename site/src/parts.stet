// Small views that several screens use.
import icons { Icon }
import widgets/dialog
import widgets/menus
import ../../share/odds { Tally }

pub view ReasonBadge(name: Str, hue: Int) {
  <span class="badge reason hue-{hue}">{name}</span>
}

pub view TitledDialog(title: Str, on.close, children: view()) {
  <dialog.Dialog class="titled" aria-label={title} on.close={on.close()}>
    <h2>{title}</h2>
    children()
  </dialog.Dialog>
}

// The buttons at the foot of a dialog's form.
pub view FormButtons(submit: Str, on.cancel) {
  <footer>
    <button type="button" on.click={on.cancel()}>"Close"</button>
    <button class="primary">{submit}</button>
  </footer>
}

// A box to tick. Give it the key of what it confirms, so that it's cleared when that changes.
pub view Confirmation(name: HtmlName, children: view()) {
  <label><input type="checkbox" name={name}/>children()</label>
}

pub view MoreMenu(name: Str, children: view()) {
  <menus.Menu class="ghost icon" aria-label={name}>
    view label() { <Icon name={icons.ellipsis}/> }
    children()
  </menus.Menu>
}

// The slider covers the usual range, and any other number can be typed.
pub view SpareMinutes(minutes: Int, on.change: Int) {
  <div class="spare-minutes">
    <label>
      "Spare minutes"
      <input type="number" class="clock" value={minutes} on.change={on.change(value)}/>
    </label>
    <input
      type="range"
      aria-label="Spare minutes, by slider"
      min="0"
      max="240"
      step="5"
      value={minutes.clamp(0, 240)}
      on.input={on.change(value)}
    />
  </div>
}

// The numbers are always written beside this, so a screen reader can skip it.
pub view TallyBar(counts: Tally) {
  if counts.total == 0 { return }
  <div class="tally-bar" aria-hidden="true">
    <span class="in_time" style.flex-grow="{counts.in_time}"></span>
    <span class="too_late" style.flex-grow="{counts.too_late}"></span>
    <span class="canceled" style.flex-grow="{counts.canceled}"></span>
  </div>
}
