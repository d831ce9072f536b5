.thumbnail { display: block; flex: none; width: var(--thumbnail-width, 4rem); height: auto }

.portrait { transition: scale 0.45s cubic-bezier(0.3, 1.4, 0.5, 1) }
.portrait * { transition: fill 0.45s, cx 0.45s }

.finish-budget { --shell: #8fa3b8; --edge: #6f8092 }
.finish-everyday { --shell: #c4c7cc; --edge: #8d9096 }
.finish-ultralight { --shell: #e0cdb2; --edge: #b09d82 }
.finish-business { --shell: #5c6370; --edge: #434954 }
.finish-creator { --shell: #999ca6; --edge: #73767f }
.finish-gaming { --shell: #494455; --edge: #34303d; --keys: #f472b6 }

.shell { fill: var(--shell) }
.edge { fill: var(--edge) }
.bezel { fill: #17181c }
.keys { fill: none; stroke: var(--keys, #2b2d33); stroke-width: 1.9; stroke-dasharray: 7.6 1.2 }

@media (prefers-reduced-motion: reduce) {
  .portrait, .portrait * { transition: none }
}
