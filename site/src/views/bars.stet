// A dialog's preview of when each layer would move.
import ../rules/layer { Id }

// `start` and `end` are in frames.
pub data Bar { key id: Id, name: Text, start: Int, end: Int, caption: Text }

pub view Bars(bars: List<Bar>, ...ul) {
  live length = F64(max(1, bars.map(bar => bar.end).max() else 1))

  <ul ...>
    for bar in bars {
      <li>
        <span>{bar.name}</span>
        <div>
          <div
            class="bar"
            style.margin-left="{100.0 * F64(bar.start) / @length}%"
            style.width="{100.0 * F64(bar.end - bar.start) / @length}%"
          ></div>
        </div>
        <span class="delay">{bar.caption}</span>
      </li>
    }
  </ul>
}
