.brood { position: relative }

.offer[aria-disabled="true"] { opacity: 0.3 }

/* A blank tile, or a fern of the last brood, keeps its percent, which has to be read even if it can't be picked. */
.offer[aria-disabled="true"]:has(span) { opacity: 1 }
.offer[aria-disabled="true"]:has(span) :global(canvas) { opacity: 0.3 }

.marks { position: absolute; inset: 3px 3px auto; display: flex; flex-wrap: wrap; gap: 2px }
.marks b { width: 1.4em; border-radius: 50%; background: var(--ink); color: white; font-size: 0.66rem; line-height: 1.4; text-align: center }
.vacant { aspect-ratio: 1; border-radius: 7px; background: #ffffff08 }

.barren {
  position: absolute;
  inset: 0;
  display: grid;
  place-items: center;
  margin: 0;
  padding: 2.5rem;
  border-radius: 7px;
  background: #201c18;
  text-align: center;
}

.controls { display: flex; flex-wrap: wrap; align-items: center; justify-content: space-between; gap: 8px; margin-top: 14px }

/* These two wrap as one, so that they stay side by side. */
.broods { display: flex; gap: 8px }
.broods [aria-pressed="true"] { background: var(--limestone); color: #3d2f1c }
.controls > div, .controls button { flex: auto }

.lead { margin: -4px 0 8px }
