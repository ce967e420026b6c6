import ./scene/diners { Diners }
import ./scene/figure { Mood }
import ./scene/room
import ./season

view Page() {
  <main>
    <h1>"A Well Timed Cough"</h1>
    <svg viewBox="-600 0 1200 540" role="img" aria-label="The dinner table">
      <room.Walls/>
      <Diners
        party={season.invitations[11].dinner().party}
        moods={List.filled(7, Mood.calm)}
        camera={0.0}
      />
      <room.Gloom/>
    </svg>
  </main>
}
