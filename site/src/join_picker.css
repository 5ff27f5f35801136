.joins { display: grid; grid-template-columns: minmax(0, 1fr); gap: 0.3rem }
ol { display: flex; flex-wrap: wrap; gap: 0.25rem 0; margin: 0; padding: 0; font-size: 0.82rem; list-style: none }
li { --joined: color-mix(in srgb, var(--line) 22%, var(--card)); display: flex; max-width: 100%; margin: 0 }

/* A join only changes colors, so that no button moves from under the pointer. */
span { align-content: center; min-width: 0; min-height: 2rem; padding-inline: 0.45rem; border-radius: var(--radius); overflow-wrap: anywhere }
button { flex: none; height: auto; color: var(--muted-foreground); outline-offset: -2px }
.joins-next span, .joins-previous span, .joins-next button { background: var(--joined) }
.joins-next span { border-start-end-radius: 0; border-end-end-radius: 0 }
.joins-previous span { border-start-start-radius: 0; border-end-start-radius: 0 }
.joins-next button { border-radius: 0; color: var(--primary-text) }
