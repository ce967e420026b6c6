// The dialog in which the player lays a table of their own.
import widgets/dialog
import ./background { Question, answer_to }
import ./draft { Draft }
import ./menus
import ./party { Party }
import ./private_dinner { Fault, Plan, PrivateDinner }
import ./seating { Seating }
import ./sitting

type Verdict = laid(PrivateDinner) | refused(Fault)

data PlanQuestion { plan: Plan }

PlanQuestion is Question {
  fn answer(self) -> Verdict {
    :laid(PrivateDinner(@plan) catch fault { return :refused(fault) })
  }
}

pub view Laying(start: Draft, on.close) {
  var draft = start
  live question = @draft.plan().map(plan => PlanQuestion { plan })
  live judged = answer_to(@question)
  live verdict = @judged.value

  fn sit_down() {
    some(:laid(laid)) = @verdict else return
    sitting.attend(:private(laid))
    on.close()
  }

  <dialog.Dialog class="laying" aria-label="Lay your own table" on.close={on.close()}>
    <header>
      <h2>"Lay your own table"</h2>
      <button on.click={on.close()}>"Close"</button>
    </header>
    <form on.submit={sit_down()}>
      <section>
        <h3><label for="message">"The message"</label></h3>
        <input
          id="message"
          autofocus
          autocomplete="off"
          autocapitalize="none"
          spellcheck="false"
          aria-invalid={@draft.fault is not none}
          aria-describedby="message-note"
          value={@draft.typed}
          on.input={@draft.write(value)}
        />
        <p id="message-note" class="note" class.fault={@draft.fault is not none} role="status">
          {
            @draft.fault?.reason
              else "Something dull for Lady Drone to say, such as “take my coat”."
          }
        </p>
      </section>
      <section>
        <h3>"The guests"</h3>
        <Seating draft={edit @draft}/>
      </section>
      <section>
        <h3>"The target"</h3>
        <Target draft={edit @draft}/>
      </section>
      <footer>
        <p class="summary" role="status">
          match @verdict {
            some(:laid(laid)) => {
              <q>{laid.plan().target}</q> " "
              <span>"Par: {laid.dinner.par().with_noun("cough", "coughs")}"</span>
            }
            some(:refused(:unchanged)) => "Change at least one word."
            some(:refused(fault)) => "{fault.reason}"
            none => {}
          }
        </p>
        <button class="primary" disabled={@verdict is not some(:laid(_))}>"Sit down"</button>
      </footer>
    </form>
  </dialog.Dialog>
}

view Target(edit draft: Draft) {
  live party = @draft.party
  live has_menu = List.filled_by(@party.opening.size, word => menus.can_change(@party, word))
  live is_begun = not @party.opening.is_empty() and not @party.guests.is_empty()

  <div class="menus">
    for word, said in @party.opening key word {
      if @has_menu[word] {
        <Menu
          party={@party}
          chosen={@draft.chosen}
          word={word}
          on.choose={@draft.choose(word, value)}
        />
      } else {
        <span class="fixed">{said}</span>
      }
    }
  </div>
  <p class="note" class.fault={@is_begun and not @has_menu.has(true)} role="status">
    if not @is_begun {
      "Once there's a message and a guest, each word that can change gets a menu."
    } else if @has_menu.has(true) {
      "Each menu offers only what can get back along with your other choices."
    } else {
      "These guests can't mishear that."
    }
  </p>
}

// A menu's own choice is blank here, so that its words stay put while the arrow keys go through
// them.
data MenuQuestion { party: Party, others: menus.Choices, word: Int }

MenuQuestion is Question {
  fn answer(self) -> List<Text> { menus.offers(@party, @others, @word) }
}

view Menu(party: Party, chosen: [Text?], word: Int, on.choose: Text?) {
  live others = List.filled_by(chosen.size, i => if i == word { none } else { chosen[i] })
  live question = MenuQuestion { party, others: @others, word }
  live found = answer_to(@question)
  live offered = @found.value

  <label class="menu">
    <small aria-hidden="true">{party.opening[word]}</small>
    <select
      aria-label="Word {word + 1}, {party.opening[word]}"
      aria-busy={@offered is none}
      value={chosen[word] else ""}
      on.change={on.choose(if value == "" { none } else { some(value) })}
    >
      <option value=""></option>
      // Until the search is done, the only word that's known to be safe is the one that's chosen.
      for offer in @offered else [chosen[word]].filter_map(choice => choice) {
        <option value={offer}>{offer}</option>
      }
    </select>
  </label>
}
