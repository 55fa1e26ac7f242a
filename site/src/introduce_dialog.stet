// A captain chooses a guide to introduce to a runner.
import widgets/dialog
import ../../src/availability { FreeGuide }
import ../../src/introductions
import ../../src/rosters { GoingRunner }
import ./layout { announce }

pub view IntroduceDialog(run_id: Text, runner: GoingRunner, on.close) {
  live candidates = Server.introductions.candidates(run_id, runner.id)

  fn introduce(guide: FreeGuide) {
    await Server.introductions.introduce(run_id, runner.id, guide.id)
    announce("{runner.name} has been told about {guide.name}.")
    await on.close()
  }

  <dialog.Dialog aria-label="A guide for {runner.name}" on.close={on.close()}>
    <div class="stack">
      <hgroup><h2>"A guide for {runner.name}"</h2><p>{runner.effort.in_words()}</p></hgroup>
      <p>
        "{runner.name} decides, and the guide only hears if they're confirmed."
        if runner.introduced is some(name) { " This replaces the introduction to {name}." }
      </p>
      if @candidates is some(guides) {
        if guides.is_empty() {
          <p class="empty">
            "No free guide can match {runner.name}, apart from any they've listed or turned down."
          </p>
        }
        <ul class="list candidates">
          for guide in guides {
            <li>
              <div>
                <strong>{guide.name}</strong><small>"Up to {guide.limits.in_words()}"</small>
              </div>
              <button
                aria-label="Introduce {guide.name} to {runner.name}"
                on.click={await introduce(guide)}
              >
                "Introduce {guide.name}"
              </button>
            </li>
          }
        </ul>
      }
      <div class="row"><button autofocus on.click={on.close()}>"Close"</button></div>
    </div>
  </dialog.Dialog>
}
