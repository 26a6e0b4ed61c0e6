.porch { display: grid; grid-template-columns: 1fr 1fr; min-height: 100dvh }
main { place-self: center; width: min(24rem, 100% - 2rem); margin-block: 2rem }

/* The grid is a sheet of drawing paper. */
aside {
  display: grid;
  align-content: center;
  gap: 1.25rem;
  padding: clamp(1.5rem, 6vw, 5rem);
  color: #fff;
  background:
    linear-gradient(#ffffff12 1px, transparent 1px) 0 0 / 2rem 2rem,
    linear-gradient(90deg, #ffffff12 1px, transparent 1px) 0 0 / 2rem 2rem,
    #16365c;
}
aside :global(svg) { width: 2.5rem; height: 2.5rem; color: #ffc670 }
h1 { font-size: clamp(1.75rem, 4vw, 3.25rem); line-height: 1.05 }
p { max-width: 26rem; font-size: 1.1rem; color: #d3e0f0 }

.window { display: flex; align-items: center; gap: .75rem; max-width: 26rem; margin-top: 1rem }
.window span { color: #d3e0f0; font-size: .85rem }
.window strong {
  flex: 1;
  padding: .4rem;
  border-inline: 2px solid;
  text-align: center;
  color: #ffc670;
  background: repeating-linear-gradient(135deg, #ffc67030 0 2px, transparent 2px 7px);
}

@media (max-width: 48rem) {
  .porch { grid-template: auto 1fr / 1fr }
  main { align-self: start }
}
