.bench { overflow: hidden; border: 1px solid var(--rule); border-radius: 12px; background: var(--sheet) }
.picture { position: relative }
.speech { display: grid; align-content: center; gap: .2rem; min-height: 5.4rem; padding: .5rem .8rem; font-size: .92rem; line-height: 1.3 }

h2 { margin: 0; font-size: 1.1rem; line-height: 1.2 }
p { margin: 0 }
header { display: flex; justify-content: space-between; align-items: center }
header button { box-shadow: inset 0 0 0 1px var(--rule) }
.advising { color: var(--advice) }
.objecting { color: var(--alarm) }

.miscounts { font-size: .8rem }

.stamp { position: absolute; left: 50%; bottom: .45rem; translate: -50%; font-size: 1.25rem; animation: stamp .35s .3s backwards }
@keyframes stamp { from { scale: 3; opacity: 0 } }

/*
 * Only the narrow layout, in site/layout.css, shows this. It lies over the case's story, so that it
 * moves nothing, and covers nothing that can be pressed.
 */
.outcry {
  position: absolute;
  inset: auto 0 calc(100% + .3rem);
  padding: .45rem .7rem;
  border: 2px solid var(--alarm);
  border-radius: 12px;
  background: var(--sheet);
  box-shadow: 0 -.3rem .4rem .3rem var(--paper);
  font-size: .92rem;
  line-height: 1.3;
}
