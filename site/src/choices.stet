// A titled row of radio buttons, drawn as chips.
pub view Choices<T: Equal + Owned + Copy>(
  name: HtmlName,
  title: Str,
  options: [T],
  chosen: T,
  on.pick: T,
  label: view(T),
  disabled: [T] = [],
) {
  <div class="question" role="radiogroup" aria-label={title}>
    <strong>{title}</strong>
    <div class="chips">
      for i, option in options key i {
        <label class="choice">
          <input
            type="radio"
            name={name}
            checked={option == chosen}
            disabled={disabled.has(option)}
            on.change={on.pick(option)}
          />
          label(option)
        </label>
      }
    </div>
  </div>
}
