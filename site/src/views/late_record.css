#late {
  display: flex;
  flex-wrap: wrap;
  align-items: center;
  gap: 0.3rem 0.6rem;
  padding-top: 0.7rem;
  border-top: 1px solid var(--border);
  color: var(--muted-foreground);
  font-size: 0.85rem;
}
#late :global(button) { font-size: inherit }
label { display: flex; align-items: center; gap: 0.5rem; color: inherit; font: inherit }
select { width: auto; font-size: inherit }
.alert { flex-basis: 100% }
