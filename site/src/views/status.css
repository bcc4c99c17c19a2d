div { grid-area: banner; padding: 0.8rem 0.5rem 0; }

p {
  display: flex;
  align-items: center;
  gap: 0.5rem;
  width: fit-content;
  margin: 0 auto;
  padding: 0.4rem 1rem;
  border-radius: 1.2rem;
  background: rgb(12 18 20 / 0.66);
  color: var(--paper);
  font-size: 1rem;
  text-align: center;
}

.hushed { visibility: hidden; }
.promising { color: var(--gold); }
.spoiled { color: #ffa89c; }
.finished { background: var(--green); color: #0c2a1c; font-weight: 600; }
.alarm { background: #d8232a; color: white; font-weight: 600; }

@media (max-width: 900px), (max-height: 34rem) {
  div { padding-top: 0.4rem; }
  p { padding: 0.3rem 0.7rem; font-size: 0.85rem; line-height: 1.25; }
}
