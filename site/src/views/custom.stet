// A custom, with each of its parts labelled by the founding club that supplied it.
import ../rules/customs { Custom }
import ../words/english { capitalized }

pub view TracedCustom(custom: Custom) {
  <p class="custom">
    for i, phrase in custom.phrases() key i {
      words = if i == 0 { capitalized(phrase.words) } else { phrase.words }
      if phrase.source is some(founder) {
        <span class="part tint-{founder.name}">
          <span class="words">{words}</span>
          <small><span class="sr-only">" from the "</span>{founder.label()}</small>
        </span>
      } else {
        <span class="words">{words}</span>
      }
      " "
    }
  </p>
}
