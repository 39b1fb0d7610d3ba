.plots { position: absolute; display: grid; touch-action: none }

button { all: unset; border-radius: 10%; cursor: pointer; -webkit-tap-highlight-color: transparent }
button:focus-visible { outline: 3px solid #1d5fa8; outline-offset: -3px; box-shadow: inset 0 0 0 5px #fff }

@media (hover: hover) {
  button:hover { background: #ffffff30 }
}
