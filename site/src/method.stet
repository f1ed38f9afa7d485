// What the figures take for granted, for whoever has to sign for them.

pub view Method() {
  <details class="panel method">
    <summary>"How it's worked out"</summary>
    <ul>
      <li>
        "Each segment is straight on logarithmic axes, and is integrated exactly. Velocity and travel "
        "are peaks at the factor that you enter, and travel is peak to peak."
      </li>
      <li>
        "Force is the rms acceleration times the mass of the device, the fixture, the slip table "
        "and the armature, moving as one. A heavy resonant load, or a shaker that's derated at some "
        "frequencies, can need more. A slip table rests on its own bearings, so it isn't payload."
      </li>
      <li>
        "Each part is one mass on a damped spring. Its response is integrated over the whole profile, "
        "and Miles's shortcut is shown only to compare. It flexes by how far it moves against the table."
      </li>
      <li>
        "A dip is the narrowest that protects its part without passing the depth that you allow, and "
        "then the shallowest at that width. Its floor covers the resonance's half-power band, as far "
        "as a dip of one octave can. A dip that the others make needless is dropped."
      </li>
      <li>
        "These are estimates, and the standard profiles are only places to start. Check them against "
        "your own copy and the shaker's data sheet."
      </li>
    </ul>
  </details>
}
