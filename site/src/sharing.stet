// The buttons that change a private dinner, and send it to a friend.
import browser
import icons { Icon }
import ./controls
import ./play
import ./private_dinner { PrivateDinner }
import ./toolbar
import ./viewport

// A test can't make the browser refuse to copy, so it puts a provider of its own here.
pub port Copier {
  put(link: Str) within forever -> copied | refused
}

pub data BrowserCopier {}

pub BrowserCopier is Copier {
  fn put(self, link: Str) -> Copier.put {
    if await Clipboard.write(link) { :copied } else { :refused }
  }
}

type Copying = not_yet | copied | refused(link: Text)

// This draws nothing at the season's dinners or at pot luck.
pub view Sharing() {
  if play.occasion is :private(laid) { <Buttons key="{play.occasion.address()}" laid={laid}/> }
}

view Buttons(laid: PrivateDinner) {
  var copying = Copying.not_yet

  action copy_link() {
    skip if running

    // The page may be in any folder, and its own query may have more in it than the table.
    here = window.location.href
    link = "{here.cut('#').0.cut('?').0}{laid.plan().address()}"
    @copying = :not_yet
    if await Copier.put(link) is :copied {
      @copying = :copied

      // These buttons are with the cards. From below the game, this would scroll away from them.
      if not viewport.are_cards_below() { controls.refocus() }
    } else {
      @copying = :refused(link)
    }
  }

  <div class="sharing">
    <button on.click={toolbar.change_table(laid)}>
      <Icon name={icons.pencil}/>"Change this table"
    </button>
    <button on.click={copy_link()}><Icon name={icons.link}/>"Copy link"</button>
    <p role="status">
      match @copying {
        :not_yet => {}
        :copied => "Link copied."
        :refused(_) => "This browser wouldn't copy the link, so here it is."
      }
    </p>
    if @copying is :refused(link) {
      <textarea
        aria-label="This table's link"
        readonly
        autofocus
        value={link}
        on.mount={element.select()}
        on.keydown.space={controls.press_space(event)}
      ></textarea>
    }
  </div>
}
