// What's shown in place of a dance, when the address ought to hold one and doesn't.
import icons { Icon }
import ./commands
import ./session

pub view BadLink() {
  <div class="bad-link">
    <h2 role="alert">"This link doesn't hold a dance."</h2>
    <p>"It may have been cut short on its way, so ask whoever sent it to copy it again."</p>
    <button class="primary" autofocus on.click={commands.open(session.dance)}>
      "Open my last dance"<Icon name={icons.arrow_right}/>
    </button>
    <p class="last">{session.dance.title()}</p>
  </div>
}
