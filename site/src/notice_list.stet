// What others have done to this person's plans.
import icons { Icon }
import ../../src/notices

// The region is always there, so that a screen reader announces a notice that arrives in it.
pub view NoticeList() {
  live answer = Server.notices.mine()

  <div class="notices" role="region" aria-label="Updates" aria-live="polite" tabindex="-1">
    for notice in @answer else [] {
      <div class="notice">
        <Icon name={icons.bell}/>
        <p>{notice.text}</p>
        <button
          aria-label="Dismiss: {notice.text}"
          on.click={await Server.notices.dismiss(notice.id)}
        >
          "Dismiss"
        </button>
      </div>
    }
  </div>
}
