.postcard {
  display: flex;
  flex-direction: column;
  height: 100%;
  padding: 0.5rem;
  border-radius: 3px;
  background: var(--cream);
  color: #2a2540;
  box-shadow: 0 0.5rem 1.5rem #0007;
}

.front { position: relative }
canvas { display: block; width: 100%; aspect-ratio: 2 }

h3 {
  position: absolute;
  top: 0.55rem;
  left: 0.7rem;
  margin: 0;
  color: #fffaf0;
  font: 700 1.55rem / 1.1 var(--font-heading);
  text-shadow: 0 2px 0 #0b102699;
}

.delivered h3 { font-size: 2rem }
h3 small { display: block; color: inherit; font-size: 0.9rem; font-style: italic; font-weight: 400 }
del { display: block; color: var(--dim); font-size: 1.1rem; text-decoration-color: #ff7a6b }

.message { flex: 1; margin: 0.6rem 0.35rem 0.4rem; font: italic 1rem / 1.3 var(--font-heading) }
.miss { margin: 0 0.35rem 0.4rem; color: #a8352b; font-size: 0.8rem; font-weight: 600 }
footer { display: flex; align-items: end; justify-content: space-between; gap: 0.5rem; margin: 0 0.35rem 0.15rem }
.signature { font: 0.95rem / 1.15 var(--font-heading) }
.signature small { display: block; color: #625b78; font-size: 0.78rem }

.postmark {
  padding: 0.15rem 0.45rem;
  border: 3px double;
  border-radius: 0.4rem;
  color: #a8352b;
  font-size: 0.62rem;
  line-height: 1.25;
  letter-spacing: 0.06em;
  text-align: center;
  text-transform: uppercase;
  rotate: -6deg;
}

.postmark b { display: block }
.delivered .postmark { color: #1f6b52 }
