.parcels { display: grid; gap: 1rem; grid-template-columns: repeat(auto-fill, minmax(min(24rem, 100%), 1fr)) }

/* Each card has a ribbon down one side, like a wrapped present. */
.parcel {
  --ribbon: var(--berry);
  display: grid;
  gap: .75rem;
  align-content: start;
  padding-left: 3.75rem;
  color: inherit;
  text-decoration: none;
  background: linear-gradient(var(--ribbon) 0 0) 1.25rem 0 / 1rem 100% no-repeat, var(--card);
}
.parcel:hover { border-color: var(--ribbon) }
.invitations .parcel { --ribbon: var(--gold) }
.past .parcel { --ribbon: var(--input) }
