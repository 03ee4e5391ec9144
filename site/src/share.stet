// Offers a homemade dance's address, to send to a friend.
import browser
import icons { Icon }
import ./dance { Dance }

pub view Share(dance: Dance) {
  var site = window.origin + window.location.pathname
  var notice = ""

  live link = "{@site}{dance.href()}"

  action copy_link() {
    skip if running

    is_copied = await Clipboard.write(@link)
    @notice = if is_copied {
      "Copied. Send it to a friend."
    } else {
      "This browser wouldn't copy it. Select it, and copy it by hand."
    }
  }

  <div class="share">
    <input readonly aria-label="This dance's address" value={@link}/>
    <button id="copy-address" on.click={copy_link()}>
      <Icon name={icons.link}/>"Copy address"
    </button>
    <p role="status">{@notice}</p>
  </div>
}
