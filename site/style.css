@import "stet/look";
@import "./styles/layout.css";
@import "./styles/panel.css";
@import "./styles/ring.css";
@import "./styles/sheet.css";
@import "./styles/timeline.css";

@palette { color: #1f6f4a; gray: warm }

/* Each of these means the same thing in the ring, on the timeline and in the lists. */
:root {
  --dog: #ffc24b;
  --dog-left: #6fd3ff;
  --dog-right: #e0b0ff;
  --flag: #e5352b;
  --tunnel: #3566d6;
  --ink: #14231b;
}

.dog-left { --side: var(--dog-left) }
.dog-right { --side: var(--dog-right) }
