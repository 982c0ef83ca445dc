// Says whether the draft is finished, lists what's wrong with it, and offers help.
import icons { Icon }
import ../rules/colors { colors_match, hat_meets_hair, match_colors }
import ../rules/cuts { column_count }
import ../rules/design { Design }
import ../rules/glasses { with_cut_glasses }
import ../rules/pins { Clash, first_clash }
import ../rules/puzzle { is_finished }
import ../rules/solver { line_up, solved }
import ../rules/widths { match_widths }
import ./draft
import ./findings { Finding, findings_in }
import ./picking

pub view Report(design: Design, ...section) {
  (found, clash) = (findings_in(design), first_clash(design))

  <section ... class="report card stack">
    <h2 role="status">
      if is_finished(design) {
        "Finished! Every join fits."
      } else {
        "Not finished: {column_count - found.size} of {column_count} joins fit."
      }
    </h2>
    <Help
      design={design}
      has_mismatch={found.any(finding => finding.is_only_width)}
      has_clash={clash is not none}
    />
    if not draft.moves_to_list.is_empty() {
      <p class="moves" role="status">{draft.moves_to_list}</p>
    }
    if found.is_empty() {
      <WhatNext design={design}/>
    } else {
      if clash is some(pins) {
        <p class="alert danger" role="alert">{clash_in_words(design, pins)}</p>
      }
      <ul>
        for finding in found { <FindingRow finding={finding}/> }
      </ul>
    }
  </section>
}

fn clash_in_words(design: Design, clash: Clash) -> Text {
  match clash {
    :alone(id) => "{design.name_of(id)} can't stay pinned there."
    :pair(earlier, later) =>
      "{design.name_of(earlier)} and {design.name_of(later)} can't both stay pinned there."
  }
}

view Help(design: Design, has_mismatch: Bool, has_clash: Bool) {
  offers_to_finish = not is_finished(design) and not has_clash

  <div class="row">
    <button
      class.primary={has_mismatch}
      disabled={not has_mismatch}
      on.click={draft.change(match_widths)}
    >
      "Match the widths"
    </button>
    // This waits for the heights to be right, or it would paint a level row all one color.
    <button
      disabled={not is_finished(design) or colors_match(design)}
      on.click={draft.change(it => match_colors(edit it, favorite: picking.picked))}
    >
      "Match the colors"
    </button>
    <button disabled={not offers_to_finish} on.click={draft.finish_from_here()}>
      "Finish from here"
    </button>
    <button disabled={not offers_to_finish} on.click={draft.change(it => it = solved(it))}>
      "Solve it for me"
    </button>
    <button on.click={draft.change(line_up)}>"Start from a row"</button>
  </div>
}

view WhatNext(design: Design) {
  if not colors_match(design) {
    <p class="warning">"A color changes at the cut, which may give the trick away."</p>
  }
  if hat_meets_hair(design) {
    <p class="warning">
      "A bobble hat turns into hair at the cut. Another hairdo would hide that."
    </p>
  }
  for id in with_cut_glasses(design) {
    <p class="warning">
      "The cut goes through {design.name_of(id)}'s glasses. Another face would hide that."
    </p>
  }
  <p>
    "Twelve children become thirteen. "
    <a href="#trick">"Try it out"</a>
    ", or "
    <a href="#print">"print it"</a>
    " for a friend."
  </p>
  <p class="muted">
    "For a challenge, move the short cut, or start from a row. The secret is to cut each pupil a little nearer the feet than the one whose top lands on them."
  </p>
}

view FindingRow(finding: Finding) {
  <li>
    <button class="plain" on.click={picking.focus_and_scroll_to(finding.pupil)}>
      <FaultSign is_only_width={finding.is_only_width}/>
      <span><b>"{finding.caption}. "</b>{finding.advice}</span>
    </button>
  </li>
}

pub view FaultSign(is_only_width: Bool) {
  <span class="fault-sign" class.is-width={is_only_width}>
    <Icon name={if is_only_width { icons.move_horizontal } else { icons.move_vertical }}/>
  </span>
}
