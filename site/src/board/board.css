.board {
  position: relative;
  border-radius: 18px;
  background: radial-gradient(circle, #c4dc94 45%, #a9ca7a);
  box-shadow: 0 0 0 1px #0002, 0 8px 24px -10px #2b1d1580;
  user-select: none;
  -webkit-user-select: none;
}

.drawing { display: block; width: 100% }
.post { position: absolute; translate: -50% -50%; container-type: inline-size }

/* Along the top, a tag that hung below its witness would cover their arrow or lantern. */
.top-row :global(.name) { top: auto; bottom: 92% }

/* The torn leaves fade, to let the hoofprints stand out. */
.drawing:has(:global(.hoofprints)) :global(.bed-trampled .pop) { opacity: .2; transition: opacity .6s }
