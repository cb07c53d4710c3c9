// The panel that explains a sign.
import icons { Icon }
import ../guide
import ../landmark { Topic }

// `year` is the readout's.
pub view Card(topic: Topic, year: Int, on.close) {
  (subject, word) = term(topic)

  <section class="panel sign-card" role="status">
    <header>
      <h2>{guide.label(topic)}</h2>
      <button class="ghost icon small" aria-label="Close the card" on.click={on.close()}>
        <Icon name={icons.x}/>
      </button>
    </header>
    <p>"{explained(topic, year)} Glaciologists call {subject} "<dfn>{word}</dfn>"."</p>
  </section>
}

// None of these says what the ice or the tip is doing now, so none can contradict the readout.
fn explained(topic: Topic, year: Int) -> Text {
  match topic {
    :tip => "This is where the glacier ends. Whenever ice melts here faster than it arrives, the tip moves back, even if the ice is flowing forward."
    :snow_line => "Higher up than this, more snow falls than melts, and it packs into ice. Lower down, more melts than falls."
    :stripe => "Rocks fell from a cliff, one after another, and landed on the ice. Like a conveyor belt, it drew them out into this long stripe."
    :ridge(left) => "The tip once paused here for years, while the ice brought rocks that piled into a ridge. The ice left it {ago(year - left)}."
  }
}

table term(topic: Topic) -> (Str, Str) {
  :tip       => ("this end the", "terminus")
  :snow_line => ("this the", "equilibrium line")
  :stripe    => ("it a", "medial moraine")
  :ridge(_)  => ("this an", "end moraine")
}

fn ago(years: Int) -> Text {
  if years == 0 { "this year" } else { "{years.with_noun("year", "years")} ago" }
}

test ago {
  0    => "this year"
  1    => "1 year ago"
  57   => "57 years ago"
  6945 => "6,945 years ago"
}
