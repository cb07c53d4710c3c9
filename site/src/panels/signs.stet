// The signs that stand on the map.
import ../guide
import ../signpost { Area }

pub view Signs() {
  <div class="signs" role="group" aria-label="Signs on the map">
    for sign in guide.signs key sign.topic {
      <div class="sign" class.ridge={sign.topic is :ridge(_)} class.stripe={sign.topic == :stripe}>
        <Part name="pole" area={sign.pole}/>
        <Part name="dot" area={sign.dot}/>
        <Part name="board" area={sign.board}>{guide.label(sign.topic)}</Part>
      </div>
    }
  </div>
}

view Part(name: Literal, area: Area, children: view()) {
  <div
    class={name}
    style.left="{area.left}px"
    style.top="{area.top}px"
    style.width="{area.right - area.left}px"
    style.height="{area.bottom - area.top}px"
  >
    children()
  </div>
}
