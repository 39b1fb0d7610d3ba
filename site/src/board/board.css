.board {
  position: relative;
  overflow: hidden;
  border-radius: 18px;
  background: radial-gradient(circle, #c4dc94 45%, #a9ca7a);
  box-shadow: 0 0 0 1px #0002, 0 8px 24px -10px #2b1d1580;
  user-select: none;
  -webkit-user-select: none;
}

.drawing { display: block; width: 100% }

.witness {
  all: unset;
  position: absolute;
  aspect-ratio: 100 / 114;
  translate: -50% -50%;
  border-radius: 24%;
  cursor: pointer;
  touch-action: manipulation;
}
