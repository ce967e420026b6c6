// The guests who could come to a private dinner, and the order in which they sit.
import icons { Icon }
import extra/sortable { Sortable }
import ./draft { Draft }
import ./guests { Guest }
import ./narration
import ./scene/costumes
import ./scene/figure { Cameo }

pub view Seating(edit draft: Draft) {
  live seated = @draft.party.guests

  fn move(made: sortable.Move<Guest>) {
    var guests = copy @seated
    made.apply(edit guests, guest => guest)
    @draft.reseat(guests)
  }

  fn move_to(guest: Guest, seat: Int) {
    if not (0 <= seat < @seated.size) { return }
    var guests = @seated.filter(other => other != guest)
    guests.insert(seat, guest)
    @draft.reseat(guests)
  }

  fn remove(guest: Guest) {
    @draft.toggle(guest)

    // The button that was pressed goes with its row.
    Window.focus("invite-{guest.name}")
  }

  <div class="seating">
    <div>
      <p class="note">"Invite up to six. A guest's pace is how they whisper to the next."</p>
      <div class="roster" role="group" aria-label="Guests to invite">
        for guest in Guest.all {
          <button
            type="button"
            id="invite-{guest.name}"
            class="plain guest"
            aria-pressed={@seated.has(guest)}
            disabled={not @seated.has(guest) and not @draft.has_room()}
            on.click={@draft.toggle(guest)}
          >
            <Portrait guest={guest}/>
          </button>
        }
      </div>
    </div>
    <div>
      <p class="note">"The whisper goes round in this order."</p>
      if @seated.is_empty() { <p class="nobody">"Nobody is seated yet."</p> }
      <Sortable
        class="seats"
        items={@seated}
        id={guest => guest}
        name={guest => guest.title}
        label="Seating order"
        on.move={move(value)}
      >
        view row(guest) {
          seat = @seated.find(guest) else return
          <Portrait guest={guest}/>
          // These are never truly disabled, since one would lose the focus at the end of the list.
          <button
            type="button"
            class="ghost icon"
            aria-label="Move {guest.title} earlier"
            aria-disabled={seat == 0}
            on.click={move_to(guest, seat - 1)}
          >
            <Icon name={icons.arrow_up}/>
          </button>
          <button
            type="button"
            class="ghost icon"
            aria-label="Move {guest.title} later"
            aria-disabled={seat == @seated.size - 1}
            on.click={move_to(guest, seat + 1)}
          >
            <Icon name={icons.arrow_down}/>
          </button>
          <button
            type="button"
            class="ghost icon"
            aria-label="Remove {guest.title}"
            on.click={remove(guest)}
          >
            <Icon name={icons.x}/>
          </button>
        }
      </Sortable>
    </div>
  </div>
}

view Portrait(guest: Guest) {
  <span class="portrait">
    <Cameo costume={costumes.of(guest)}/>
    <span><b>{guest.title}</b> " " <small>{narration.pace_words(guest.pace)}</small></span>
  </span>
}
