import icons { Icon }

// `label` tells a screen reader which row the button is for, where `tip` alone wouldn't.
pub view IconButton(icon: icons.Drawing, tip: Str, label: Str? = none, ...button) {
  <button type="button" class="ghost icon" aria-label={label else tip} data-tip={tip} ...>
    <Icon name={icon}/>
  </button>
}
