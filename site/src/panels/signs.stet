// The signs that stand on the map.
import browser
import extra/gestures
import ../controls/camera
import ../controls/pointers
import ../controls/requests
import ../guide
import ../landmark { Topic }
import ../signpost { Area, Sign }

// `open` is the one whose card is open. The wheel zooms the map here too.
pub view Signs(open: Topic?) {
  <div
    class="signs"
    role="group"
    aria-label="Signs on the map"
    on.wheel.prevent={camera.move_view(gestures.wheel(event, always_zooms: true))}
  >
    for sign in guide.signs key sign.topic {
      <Signpost sign={sign} is_open={open == sign.topic}/>
    }
  </div>
}

// The canvas follows the pointer from here, since the sign may have moved or gone before it lifts.
fn press(event: PointerEvent, topic: Topic) {
  document.element("canvas").set_pointer_capture(event.id)
  pointers.press(event, sign: topic)
}

view Signpost(sign: Sign, is_open: Bool) {
  <div
    class="sign"
    class.ridge={sign.topic is :ridge(_)}
    class.stripe={sign.topic == :stripe}
    on.pointerdown={press(event, sign.topic)}
  >
    <Part class="pole" area={sign.pole}/>
    <Part class="dot" area={sign.dot}/>
    <Part class="board" area={sign.board}>
      <button class="plain" aria-expanded={is_open} on.click={requests.ask(:open_card(sign.topic))}>
        {guide.label(sign.topic)}
      </button>
    </Part>
  </div>
}

view Part(area: Area, children: view(), ...div) {
  <div
    style.left="{area.left}px"
    style.top="{area.top}px"
    style.width="{area.right - area.left}px"
    style.height="{area.bottom - area.top}px"
    ...
  >
    children()
  </div>
}
