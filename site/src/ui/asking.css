.buttons { align-items: center; margin-top: 0.4rem; }
.invitation { width: 50%; }
.invitation + button { flex: none; }
p { margin: 0; font-size: 0.92rem; line-height: 1.2; }
.answer { display: flex; align-items: start; justify-content: space-between; margin-top: 0.5rem; border: 1px solid var(--rule); border-radius: 10px; outline: none; background: var(--cream); }
.answer p { padding: 0.4rem 0 0.4rem 0.6rem; }
.answer button { flex: none; }
cite { color: var(--clay); }
