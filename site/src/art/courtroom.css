.courtroom { display: block; width: 100% }
.gavel { transform-origin: 42px 35px; rotate: -35deg }
.banging { animation: bang .3s 2 }
@keyframes bang { 40% { rotate: 0deg } }
