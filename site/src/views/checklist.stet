// The two rules, each with how it stands at one point.
import icons { Icon }

import ../logic/rules { Label }
import ../logic/standing { Standing, Verdict, count_verdict, split, wedge_verdict }

pub fn tally(labels: [Label]) -> Text {
  ridges = rules.ridges(labels).with_noun("ridge", "ridges")
  "{ridges}, {rules.valleys(labels).with_noun("valley", "valleys")}"
}

fn count_detail(labels: [Label]) -> Text {
  (more, fewer) = split(labels.size)
  "{labels.size} creases split {more} and {fewer}. Here: {tally(labels)}."
}

fn wedge_detail(wedges: [Int], labels: [Label]) -> Text {
  (first, second) = rules.narrow_sides(wedges).first() else return "No wedge here is that narrow."
  match (labels[first], labels[second]) {
    (:blank, :blank) => "The gold wedge has no labels yet."
    (:blank, label) | (label, :blank) => "The gold wedge has a {label.name} so far."
    (:ridge, :ridge) | (:valley, :valley) => "The gold wedge has two {labels[first].name}s."
    else => "The gold wedge has a ridge and a valley."
  }
}

pub view Checklist(wedges: [Int], labels: [Label], standing: Standing) {
  count = count_verdict(labels)
  wedge = wedge_verdict(wedges, labels)

  <ul class="checklist">
    <Rule verdict={count} detail={count_detail(labels)}>
      "Ridges and valleys differ in number by two."
    </Rule>
    <Rule verdict={wedge} detail={wedge_detail(wedges, labels)}>
      "A wedge narrower than both its neighbors has one of each."
    </Rule>
  </ul>
  if standing == :jammed {
    <p class="trouble">
      "Both rules hold, but the cloth would have to pass through itself. A label here must change."
    </p>
  } else if standing == :broken and count != :broken and wedge != :broken {
    <p class="trouble">"Once the gold wedge has one of each, the counts can’t differ by two."</p>
  }
}

view Rule(verdict: Verdict, detail: Str, children: view()) {
  <li class={verdict.name}>
    <span class="verdict" role="img" aria-label={verdict.name}>
      match verdict {
        :undecided => <Icon name={icons.circle_dashed}/>
        :holds => <Icon name={icons.circle_check}/>
        :broken => <Icon name={icons.circle_x}/>
      }
    </span>
    <div>children() <small>{detail}</small></div>
  </li>
}
