.invitation { max-width: 32rem; margin: 2rem auto; align-items: center; justify-items: center }
.invitation > :is(p, h1) { text-align: center }
