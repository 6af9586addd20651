// A button in the masthead, and the dialog that it opens.
import icons { Drawing, Icon }
import widgets/dialog

// `title` names both of them. The dialog's `children` can close it through `is_open`.
pub view Opener(title: Str, icon: Drawing, edit is_open: Bool, children: view(), ...dialog) {
  <button class="ghost" aria-label={title} on.click={@is_open = true}>
    <Icon name={icon}/><span class="wide-only">{title}</span>
  </button>
  if @is_open {
    <dialog.Dialog aria-label={title} on.close={@is_open = false} ...>
      <header>
        <h2>{title}</h2>
        <button class="icon ghost" aria-label="Close" on.click={@is_open = false}>
          <Icon name={icons.x}/>
        </button>
      </header>
      children()
    </dialog.Dialog>
  }
}
