// The signs that stand on the map.
import extra/gestures
import ../controls
import ../guide
import ../landmark { Topic }
import ../signpost { Area, Sign }

// `open` is the one whose card is open. The wheel zooms the map here too.
pub view Signs(open: Topic?) {
  <div
    class="signs"
    role="group"
    aria-label="Signs on the map"
    on.wheel.prevent={controls.move_view(gestures.wheel(event, always_zooms: true))}
  >
    for sign in guide.signs key sign.topic {
      <Signpost sign={sign} is_open={open == sign.topic}/>
    }
  </div>
}

// The empty handlers keep hold of a pointer, so that a click counts though the sign has moved on.
view Signpost(sign: Sign, is_open: Bool) {
  <div
    class="sign"
    role="presentation"
    class.ridge={sign.topic is :ridge(_)}
    class.stripe={sign.topic == :stripe}
    on.pointerdown={}
    on.pointermove={}
    on.click={controls.ask(:open_card(sign.topic))}
  >
    <Part class="pole" area={sign.pole}/>
    <Part class="dot" area={sign.dot}/>
    <Part class="board" area={sign.board}>
      <button class="plain" aria-expanded={is_open}>{guide.label(sign.topic)}</button>
    </Part>
  </div>
}

view Part(area: Area, children: view(), ...div) {
  <div
    style.left="{area.left}px"
    style.top="{area.top}px"
    style.width="{area.right - area.left}px"
    style.height="{area.bottom - area.top}px"
    ...
  >
    children()
  </div>
}
