.unreadable {
  display: flex;
  flex-wrap: wrap;
  align-items: center;
  gap: 0.5rem 0.75rem;
  margin-bottom: 1rem;
}

.unreadable p { flex: 1 1 18rem; margin: 0 }
