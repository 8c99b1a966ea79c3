// The colors that several drawings share.

// Outlines, lettering and hats. This is the same as `--ink` in style.css.
pub const ink = "#3a2f3f"
