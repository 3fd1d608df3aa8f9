// The frame of a question about a person.
import widgets/dialog
import ./address { Address }

// Unlike `dialog.confirm`, this can draw an Address. It keeps no copy of what it's given, so its
// caller decides whether the question follows changes or stays as it was asked.
pub view AskAbout(
  title: Str,
  email: Str,
  consequence: Str?,
  accept: Str,
  is_destructive: Bool = false,
  on.accept,
  on.close,
  children: view(),
) {
  <dialog.AlertDialog aria-label={title} on.close={on.close()}>
    <form on.submit={await on.accept()}>
      <hgroup>
        <h2>{title}</h2>
        <Address email={email}/>
        if consequence is some(words) { <p>{words}</p> }
      </hgroup>
      children()
      <footer>
        <button class={if is_destructive { "danger" } else { "primary" }}>
          {accept}
        </button>
        <button type="button" autofocus on.click={on.close()}>"Cancel"</button>
      </footer>
    </form>
  </dialog.AlertDialog>
}
