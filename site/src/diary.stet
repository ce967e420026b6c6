// The dialog in which the player picks a dinner.
import widgets/dialog
import ./occasion { Occasion }
import ./play
import ./progress { Stars }
import ./scene/costumes
import ./scene/figure { Cameo }
import ./season

pub view Diary(on.close) {
  fn choose(chosen: Occasion) {
    play.attend(chosen)
    on.close()
  }

  <dialog.Dialog class="diary" aria-label="The season" on.close={on.close()}>
    <header>
      <h2>"The season"</h2>
      <p>"{progress.total_stars} of {3 * season.invitations.size} stars"</p>
      <button on.click={on.close()}>"Close"</button>
    </header>
    <div class="invitations">
      for i, invitation in season.invitations key i {
        offered = Occasion.in_season(i + 1)
        <button
          class="plain invitation"
          aria-current={if offered == play.occasion { "true" }}
          on.click={choose(offered)}
        >
          <b>{offered.title()}</b>
          <q>{invitation.target}</q>
          <span class="company">
            for guest in invitation.guests { <Cameo costume={costumes.of(guest)}/> }
            <Stars count={progress.stars_at(i + 1)}/>
          </span>
        </button>
      }
    </div>
    <p class="pot-luck">
      <span>"Or sit down with four guests and a target that are drawn by lot."</span>
      <button class="primary" on.click={choose(occasion.any_pot_luck())}>"Take pot luck"</button>
    </p>
  </dialog.Dialog>
}
