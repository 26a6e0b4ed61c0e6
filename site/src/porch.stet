// The frame of the screens that someone sees before they've signed in.
import icons { Icon }

pub view Porch(children: view()) {
  <div class="porch">
    <aside>
      <Icon name={icons.audio_waveform}/>
      <h1>"Before the Walls Are Fixed"</h1>
      <p>"Call the architect after the building is funded, and before its layout is settled."</p>
      <div class="window" aria-hidden="true">
        <span>"Funded"</span>
        <strong>"the time to call"</strong>
        <span>"Layout fixed"</span>
      </div>
    </aside>
    <main class="stack">children()</main>
  </div>
}
