// The engraver's hatchings, which style.css gives out by class.

pub view Inks() {
  <svg width="0" height="0" aria-hidden="true" style.position="absolute">
    <defs>
      <pattern id="closed" width="5" height="5" patternUnits="userSpaceOnUse">
        <rect width="5" height="5" fill="#eee4c9"/>
        <circle cx="1.2" cy="1.2" r="0.55" fill="#9d8c68"/>
        <circle cx="3.7" cy="3.7" r="0.55" fill="#9d8c68"/>
      </pattern>
      <Hatching id="demurrage-first" ground="#eab8a0" ink="#a3311f" angle={45} weight={1.2}/>
      <Hatching id="demurrage-second" ground="#d98468" ink="#a3311f" angle={45} weight={2.6}/>
      <Hatching id="detention-first" ground="#b0c9d1" ink="#1f4a66" angle={-45} weight={1.2}/>
      <Hatching id="detention-second" ground="#7aa0b4" ink="#1f4a66" angle={-45} weight={2.6}/>
      <Hatching id="haulage" ground="#e6dec8" ink="#7c7461" angle={90} weight={0.7}/>
    </defs>
  </svg>
}

view Hatching(id: HtmlName, ground: Literal, ink: Literal, angle: Int, weight: F64) {
  <pattern
    id={id}
    width="4"
    height="4"
    patternUnits="userSpaceOnUse"
    patternTransform="rotate({angle})"
  >
    <rect width="4" height="4" fill={ground}/>
    <rect width={weight} height="4" fill={ink}/>
  </pattern>
}
