label { gap: 0.1rem; font-size: 0.78rem }
input { width: 100%; min-width: 0; min-height: 2rem; height: 2rem; padding: 0 0.2rem 0 0.45rem }
