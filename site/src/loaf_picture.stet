// A drawing of the shaped loaf, which browns and opens as it's baked.

pub view LoafPicture(is_baked: Bool) {
  <svg
    class="loaf"
    class.baked={is_baked}
    viewBox="0 0 200 170"
    role="img"
    aria-label={if is_baked { "A baked loaf" } else { "A shaped loaf" }}
  >
    <rect class="board" x="2" y="150" width="196" height="12" rx="6"/>
    <g class="boule">
      <path class="crust" d="M16 128C16 82 54 54 100 54s84 28 84 74q0 23-30 23H46q-30 0-30-23z"/>
      <path class="flour" d="M34 100q16-30 50-36M128 68q26 9 38 32"/>
      <path
        class="score"
        d="M42 120q8-30 38-44q-10 28-38 44zM78 126q10-36 42-52q-10 34-42 52zM118 128q8-28 34-40q-8 26-34 40z"
      />
    </g>
    <path class="steam" d="M72 44q-8-9 0-17t0-17M100 40q-8-9 0-17t0-19M128 44q-8-9 0-17t0-17"/>
  </svg>
}
