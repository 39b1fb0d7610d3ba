.witness {
  all: unset;
  display: block;
  position: relative;
  width: 100%;
  aspect-ratio: 100 / 114;
  border-radius: 26%;
  cursor: pointer;
  touch-action: manipulation;
  transition: scale .15s, background-color .15s;
  -webkit-tap-highlight-color: transparent;
}

.kin { background-color: #ffffff70 }
.watching { scale: 1.14; filter: drop-shadow(0 0 3px #fff) drop-shadow(0 0 2px #fff) }
.called { background-color: #fff0a0; box-shadow: 0 0 0 2px #d99a00 }
.witness:focus-visible { outline: 3px solid #1d5fa8; outline-offset: 2px }

.disputed { background-color: #ffc9c0; box-shadow: 0 0 0 3px #d92d20; animation: shake .3s }
.hinted { background-color: #d3e7ff; box-shadow: 0 0 0 3px #2277e0 }
@keyframes shake { 25% { rotate: -7deg } 75% { rotate: 7deg } }

/* A name shows whenever the court might be using it. It shrinks with its post, to clear the evidence. */
.name {
  position: absolute;
  left: 50%;
  top: 93.5%;
  z-index: 1;
  translate: -50%;
  padding: 0 .2em;
  border-radius: .5em;
  background: #fffdf5;
  color: #2b1d15;
  font-size: min(28.5cqw, .75rem);
  line-height: 1.1;
  visibility: hidden;
  pointer-events: none;
}

:is(.named, .called, .disputed, .witness:hover) .name { visibility: visible }
