@import "stet/look";
@palette { color: #e0862c; gray: warm; }

:root { --font-heading: Georgia, "Iowan Old Style", serif; --cream: #fbf0dc; }
html, body { margin: 0; height: 100%; overflow: hidden; background: #1c2614; }
main { color: var(--cream); user-select: none; }
canvas { position: fixed; inset: 0; width: 100%; height: 100%; touch-action: none; cursor: crosshair; }
.notice { position: fixed; margin: 1rem; }

/* Only the buttons take the pointer, so that the yard can be worked right up to the edge. */
.toolbar { position: fixed; inset: auto 1rem 0.6rem auto; display: flex; flex-wrap: wrap; gap: 0.3rem 0.6rem; justify-content: end; align-items: center; pointer-events: none; }
.toolbar button { pointer-events: auto; }
.toolbar [aria-pressed="true"] { background: var(--primary); color: var(--primary-foreground); }
.hint { margin: 0; max-width: 15rem; font-size: 0.8rem; line-height: 1.25; text-align: end; text-shadow: 0 1px 3px black, 0 0 8px black; }
