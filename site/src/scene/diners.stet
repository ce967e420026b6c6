// The table and everyone round it, drawn from the back to the front.
import ../party { Party }
import ../people
import ./figure { Figure, Mood }
import ./layout
import ./room

// `moods` has an item for each chair.
pub view Diners(party: Party, moods: List<Mood>, camera: F64) {
  live angles = List.filled_by(moods.size, chair => layout.chair_angle(chair, moods.size, camera))
  live by_depth =
    List.filled_by(moods.size, chair => chair).sorted_by(chair => -@angles[chair].cos())

  for chair in @by_depth if not is_near(@angles[chair]) {
    <Diner person={people.in_chair(party, chair)} mood={moods[chair]} angle={@angles[chair]}/>
  }
  <room.Table angles={@angles}/>
  for chair in @by_depth if is_near(@angles[chair]) {
    <Diner person={people.in_chair(party, chair)} mood={moods[chair]} angle={@angles[chair]}/>
  }
}

fn is_near(angle: F64) -> Bool { angle.cos() < -0.15 }

view Diner(person: people.Person, mood: Mood, angle: F64) {
  live head = layout.head_at(angle)
  live costume = person.costume()

  <g class="diner" transform="translate({@head.x} {@head.y}) scale(1.08)">
    if not is_near(angle) { <room.ChairBack/> }
    <Figure
      costume={@costume}
      mood={mood}
      gaze={(-2.2 * angle.sin()).clamp(-1.0, 1.0)}
      away={layout.turned_away(angle)}
    />
  </g>
}
