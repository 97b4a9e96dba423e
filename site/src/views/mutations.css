.brood { position: relative }

.offer[aria-disabled="true"] { opacity: 0.3 }
.vacant { aspect-ratio: 1; border-radius: 7px; background: #ffffff08 }

.barren {
  position: absolute;
  inset: 0;
  display: grid;
  place-items: center;
  margin: 0;
  padding: 2.5rem;
  border-radius: 7px;
  background: #201c18;
  text-align: center;
}

.controls { display: flex; flex-wrap: wrap; align-items: center; justify-content: space-between; gap: 8px; margin-top: 14px }

.lead { margin: -4px 0 8px }
