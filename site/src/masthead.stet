import browser
import icons { Icon }
import widgets/toasts
import ./cabinet { Cabinet }
import ./help { Help }

type Overlay = cabinet | help

pub view Masthead() {
  var overlay: Overlay? = none

  <header>
    <h1>"Cut the Spiral Groove"</h1>
    <button class="ghost" aria-label="Discs" on.click={@overlay = :cabinet}>
      <Icon name={icons.library}/><span>"Discs"</span>
    </button>
    <button class="ghost" aria-label="Share" on.click={copy_link()}>
      <Icon name={icons.link}/><span>"Share"</span>
    </button>
    <button class="ghost" aria-label="How to play" on.click={@overlay = :help}>
      <Icon name={icons.circle_help}/><span>"How to play"</span>
    </button>
  </header>
  if @overlay == :cabinet { <Cabinet on.close={@overlay = none}/> }
  if @overlay == :help { <Help on.close={@overlay = none}/> }
  <toasts.ToastList/>
}

action copy_link() {
  skip if running

  if await Clipboard.write(window.location.href) {
    toasts.show("A link to this disc has been copied.", kind: :success)
  } else {
    toasts.show("The link couldn’t be copied. It’s in the address bar.", kind: :error)
  }
}
