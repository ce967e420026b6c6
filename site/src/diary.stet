// The dialog in which the player picks a dinner.
import widgets/dialog
import ./guests { Guest }
import ./occasion { Occasion }
import ./own_tables
import ./play
import ./scene/costumes
import ./scene/figure { Cameo }
import ./season
import ./season_stars
import ./sitting
import ./stars { Stars }

pub view Diary(on.close, on.lay) {
  fn choose(chosen: Occasion) {
    sitting.attend(chosen)
    on.close()
  }

  <dialog.Dialog class="diary" aria-label="The season" on.close={on.close()}>
    <header>
      <h2>"The season"</h2>
      <p>"{season_stars.total} of {3 * season.invitations.size} stars"</p>
      <button on.click={on.close()}>"Close"</button>
    </header>
    <div class="invitations">
      for i, invitation in season.invitations key i {
        offered = Occasion.in_season(i + 1)
        <button
          class="plain invitation"
          aria-current={if offered == play.occasion { "true" }}
          on.click={choose(offered)}
        >
          <b>{offered.title()}</b>
          <q>{invitation.target}</q>
          <Company guests={invitation.guests} stars={season_stars.best_at(i + 1)}/>
        </button>
      }
    </div>
    <p class="pot-luck">
      <span>"Or sit down with four guests and a target that are drawn by lot."</span>
      <button class="primary" on.click={choose(occasion.any_pot_luck())}>"Take pot luck"</button>
    </p>
    <header class="own">
      <h2>"Your tables"</h2>
      <button class="primary" on.click={on.lay()}>"Lay your own table"</button>
    </header>
    <OwnTables on.choose={on.close()}/>
  </dialog.Dialog>
}

view OwnTables(on.choose) {
  if own_tables.entries.is_empty() {
    <p class="none-yet">"The last twelve private dinners that you sit down to are kept here."</p>
    return
  }

  <div class="invitations">
    for i, entry in own_tables.entries key i {
      <button
        class="plain own-table"
        aria-current={if play.occasion is :private(laid) and laid.plan() == entry.plan { "true" }}
        on.click={
          sitting.attend_again(entry.plan)
          on.choose()
        }
      >
        <b>{entry.plan.message}</b>
        <q>{entry.plan.target}</q>
        <small>{entry.plan.guests.map(guest => guest.title).join(", ")}</small>
        <Company guests={entry.plan.guests} stars={entry.stars}/>
      </button>
    }
  </div>
}

view Company(guests: [Guest], stars: Int) {
  <span class="company">
    for seat, guest in guests key seat { <Cameo costume={costumes.of(guest)}/> }
    <Stars count={stars}/>
  </span>
}
