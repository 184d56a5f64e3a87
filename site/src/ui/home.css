.hero {
  display: grid;
  grid-template: "pitch form" auto "plan form" 1fr / minmax(0, 1fr) 22rem;
  gap: 1rem 2.5rem;
  padding: 2.5rem;
  border-radius: 1.25rem;
  background: radial-gradient(120% 140% at 0% 0%, #17406f, var(--night) 70%);
}

.pitch { grid-area: pitch; color: white; }
.pitch h1 { max-width: 13em; font-size: clamp(1.6rem, 3.4vw, 2.5rem); line-height: 1.1; }
.pitch p { max-width: 34em; margin-block: 1rem; color: #c9d9ef; font-size: 1.05rem; }
.example { border: 1px solid #6d93c4; background: #ffffff14; color: white; }
.example:hover { background: #ffffff29; }
.plan { grid-area: plan; align-self: center; }

form, .no-drills { grid-area: form; align-self: center; display: grid; gap: 1rem; padding: 1.5rem; }
.crew { display: grid; grid-template-columns: 1fr auto; align-items: end; gap: 0.6rem 0.75rem; }
.crew label { overflow-wrap: anywhere; align-content: end; }
.crew input { width: 100%; min-width: 0; }
form > button { width: 100%; min-height: 2.9rem; font-size: 1rem; }

@media (width < 54rem) {
  .pitch p { font-size: 0.95rem; }
  form { padding: 1rem; }
  .hero { grid-template: "pitch" "plan" "form" / minmax(0, 1fr); gap: 0.25rem; padding: 1.25rem; }
}
