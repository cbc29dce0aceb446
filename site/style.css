@import "stet/look";

@palette { color: #ffc145; gray: cool }

:root {
  --font-heading: "Iowan Old Style", "Palatino Linotype", Georgia, serif;
  --ink: #221a2e;
  --paper: #fdf4df;
  --ground: #11292e;
}

body { background: var(--ground) }

/* Each bandmate has a color of their own, and another for the land around their green. */
.member-marge { --member: #ff8fc0; --homeland: #1f7a86 }
.member-dex { --member: #ffc94d; --homeland: #4b4870 }
.member-ola { --member: #c4a2ff; --homeland: #6b6a33 }
.member-juno { --member: #62e0ee; --homeland: #234f7d }
.member-rory { --member: #ff8657; --homeland: #7391ab }

.course { display: grid; grid-template-columns: repeat(5, minmax(0, 1fr)); gap: 12px }
