.verdict {
  padding: 1.4rem 1.6rem;
  border-radius: 16px;
  color: #fff;
  background: var(--court) url(/ball.svg) right -1.5rem top -2.2rem / 9.5rem no-repeat;
}

.verdict.refused { background-color: #6e2418 }

.eyebrow { color: var(--rattan) }
h2 { margin: 0.2rem 0; padding-right: 9rem; font-size: clamp(1.5rem, 3vw, 2.1rem); line-height: 1.15; letter-spacing: -0.02em }
.detail { padding-right: 9rem; color: #ffffffd0 }

dl { display: flex; flex-wrap: wrap; gap: 0.75rem 2rem; margin: 1.1rem 0 0 }
dt { font-size: 0.85rem; font-weight: 400; color: #ffffffd0 }
dd { margin: 0; font-size: 1.5rem; font-weight: 700; line-height: 1.25; color: var(--rattan) }

.doubt { margin: 1rem 0 0; padding-top: 0.8rem; border-top: 1px solid #ffffff40 }
.doubt button { font-weight: 700; color: var(--rattan); text-decoration: underline }

/* Beside the form on a laptop, the five figures need to be smaller to share one row. */
@media (72rem <= width < 88rem) {
  dl { column-gap: 1.5rem }
  dd { font-size: 1.3rem }
}

@media (width < 40rem) {
  .verdict { padding: 1.2rem; background-image: none }
  h2, .detail { padding-right: 0 }
  dl { display: grid; grid-template-columns: 1fr 1fr; column-gap: 0.75rem }
  dd { font-size: 1.2rem }
}
