// The field for a homemade dance's title, which counts its characters and takes no more than fit.
import ./homemade { Title, default_title, longest_title }
import ./workshop

pub view TitleField(title: Title, is_inline: Bool = false, on.retitle: Title, ...input) {
  <label class.inline={is_inline}>
    "Title"
    <input
      aria-label="Title"
      placeholder={default_title}
      autocomplete="off"
      value={Text(title)}
      on.input={on.retitle(value.first_chars(longest_title))}
      ...
    />
    <small>"{title.char_count()} of {longest_title}"</small>
  </label>
}

pub view DraftTitleField() {
  <TitleField
    title={workshop.draft.title}
    is_inline
    on.retitle={workshop.retitle(value)}
    on.blur={workshop.stop_typing()}
  />
}
