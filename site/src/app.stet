import ./guests { Guest }
import ./scene/costumes
import ./scene/figure { Figure, Mood }

view Page() {
  <main>
    <h1>"A Well Timed Cough"</h1>
    for i, guest in Guest.all key i {
      <svg viewBox="-100 -130 200 270" width="200" role="img" aria-label={guest.title}>
        <Figure costume={costumes.of(guest)} mood={Mood.all[i % Mood.all.size]}/>
      </svg>
    }
  </main>
}
