// A dialog with a title and a button that closes it.
import icons { Icon }
import widgets/dialog
import ./strays

pub view Sheet(title: Str, children: view(), on.close) {
  // Any click here may be the one that closes it, and that includes one outside.
  <dialog.Dialog
    class="leaf"
    aria-label={title}
    on.close={on.close()}
    on.click={strays.expect_after(event)}
  >
    <header>
      <h2>{title}</h2>
      <button class="ghost icon" aria-label="Close" on.click={on.close()}>
        <Icon name={icons.x}/>
      </button>
    </header>
    <div class="body">children()</div>
  </dialog.Dialog>
}
